# Many of these counts are limits, and --next solves two copies of them at once. When everyone had
# the same price, most pivots tied and gained nothing, and that took minutes. Tableau.draw_prices
# prevents it (src/simplex.stet). test/quick_advice.py runs this.
channels: email, webinar, search, social, video, display, podcast, events
email = 59
webinar <= 121
search <= 96
social = 47
video = 106
display >= 86
podcast = 94
events <= 126
social and display = 17
webinar and social <= 16
display and events = 35
email and video >= 14
email and social = 5
webinar and video <= 46
search and video = 38
webinar and display >= 35
search and display <= 26
social and events >= 18
display and podcast = 24
webinar and search = 34
webinar and events <= 53
email and display >= 19
search and social >= 13
email and webinar = 23
webinar and podcast = 33
social and podcast = 14
search and events <= 38
social and video = 17
search and podcast = 32
video and events = 49
email and events = 21
podcast and events = 33
video and display = 30
video and podcast = 33
email and search >= 17
email and podcast = 15
email or webinar or podcast <= 209
only webinar and events = 8
search and no display <= 70
at least 4 channels = 51
at least 3 channels = 150
only video and display = 1
? search or events
? video and display and podcast
? video or podcast or events
