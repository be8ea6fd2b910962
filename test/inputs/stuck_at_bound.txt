# `at least 3 channels` is 18,687 or more, but whole people only fit from 18,689 up. A search that's
# free to move toward the bound gets stuck there, among fractions, so it takes an aim at an exact
# distance to find an audience nearby (src/hunts.stet). test/nearest.py runs this.
channels: email, webinar, search, social, video, display, podcast
email = 22642
webinar = 53616
search = 44728
social = 40858
video = 21914
display = 34638
podcast = 36034
email and webinar = 12195
email and search = 9791
email and social = 9824
email and video = 4694
email and display = 7173
email and podcast = 8739
webinar and search = 24388
webinar and social = 21892
webinar and video = 11893
webinar and display = 18373
webinar and podcast = 18929
search and social = 16773
search and video = 10981
search and display = 16498
search and podcast = 13279
social and video = 7973
social and display = 12353
social and podcast = 16953
video and display = 8414
video and podcast = 6326
display and podcast = 10700
only email = 949
only webinar = 3823
only search = 3128
only social = 2457
only video = 996
only display = 2220
only podcast = 2373
exactly 6 channels = 671
? at least 3 channels
? display and no social
? email and no display
