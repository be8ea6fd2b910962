# Twelve people leave nearly all of the 256 combinations empty. So most rows of a tableau are at 0,
# and the pivots of --next gained nothing for a long time. Tableau.draw_nudges breaks those ties
# (src/simplex.stet). test/quick_advice.py runs this.
channels: email, webinar, search, social, video, display, podcast, events
email = 3
webinar = 4
search = 3
social = 2
video = 4
display = 5
podcast = 4
events = 3
email and webinar = 1
email and search = 2
email and social = 1
email and video = 2
email and display = 0
email and podcast = 1
email and events = 0
webinar and search = 0
webinar and social = 1
webinar and video = 1
webinar and display = 1
webinar and podcast = 1
webinar and events = 0
search and social = 0
search and video = 1
search and display = 1
search and podcast = 1
search and events = 0
social and video = 1
social and display = 0
social and podcast = 0
social and events = 1
video and display = 1
video and podcast = 1
video and events = 1
display and podcast = 1
display and events = 1
podcast and events = 1
only video = 0
video and search = 1
social and no search = 2
email and video and display = 0
everyone = 12
? events or video or podcast
? exactly 6 channels
? exactly 4 channels
