# The last count is off by one, and fractions of people still fit. Whole people would need two who
# saw all eight channels, where there's room for at most one. It takes a remainder at each size of
# that group to see this (src/pins.stet). Without that, the search was slow and named too many
# counts. test/mistyped.py runs this.
channels: email, webinar, search, social, video, display, podcast, events
email = 90
webinar = 68
search = 12
social = 113
video = 130
display = 119
podcast = 93
events = 11
email and webinar = 24
email and search = 3
email and social = 32
email and video = 32
email and display = 28
email and podcast = 25
email and events = 3
webinar and search = 3
webinar and social = 28
webinar and video = 34
webinar and display = 28
webinar and podcast = 21
webinar and events = 4
search and social = 6
search and video = 7
search and display = 5
search and podcast = 5
search and events = 1
social and video = 55
social and display = 46
social and podcast = 32
social and events = 5
video and display = 50
video and podcast = 40
video and events = 5
display and podcast = 32
display and events = 2
podcast and events = 4
only email = 16
only webinar = 4
only search = 1
only social = 9
only video = 19
only display = 21
only podcast = 20
only events = 0
exactly 5 channels = 13
exactly 7 channels = 0
exactly 2 channels = 98
