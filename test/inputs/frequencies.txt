# These counts are true, and easy. test/mistyped.py then adds one to those who saw five channels.
# That traps a fraction among those who saw some number of channels, and splitting on single
# combinations never gets it out. It took over a minute before the layered attempts
# (src/branching.stet).
channels: email, webinar, search, social, video, display, podcast, events
email = 53
webinar = 79
search = 31
social = 2
video = 45
display = 96
podcast = 32
events = 201
email and webinar = 13
email and search = 4
webinar and search = 8
email and social = 0
webinar and social = 0
search and social = 0
email and video = 7
webinar and video = 11
search and video = 6
social and video = 0
email and display = 16
webinar and display = 26
search and display = 8
social and display = 1
video and display = 14
email and podcast = 5
webinar and podcast = 9
search and podcast = 2
social and podcast = 0
video and podcast = 7
display and podcast = 12
email and events = 36
webinar and events = 53
search and events = 21
social and events = 2
video and events = 32
display and events = 65
podcast and events = 23
only email = 7
only webinar = 10
only search = 3
only social = 0
only video = 5
only display = 13
only podcast = 3
only events = 54
exactly 3 channels = 56
exactly 5 channels = 2
exactly 8 channels = 0
