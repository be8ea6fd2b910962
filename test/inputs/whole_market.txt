# The count of everyone makes all audiences equally large. When everyone had the same price, they
# all cost the same, so the pivots of --next tied, and it took minutes. Tableau.draw_prices prevents
# that (src/simplex.stet). test/quick_advice.py runs this.
channels: email, webinar, search, social, video, radio, print, events
email = 30,612
webinar = 24,372
search = 47,816
social <= 26,753
video = 30,096
radio = 28,333
print = 46,960
events = 44,249
webinar and search = 7,711
email and radio = 8,944
email and events = 14,920
webinar and video = 8,075
print and events = 19,939
social and events <= 14,356
social and print = 11,796
webinar and radio = 6,164
email and webinar = 7,145
search and events = 20,095
social and video = 8,480
video and print = 13,664
video and events = 14,544
webinar and social = 6,544
email and social = 8,779
webinar and events = 11,961
email and search = 14,685
search and social = 12,371
webinar and print = 12,954
video and radio = 8,600
email and print = 13,390
search and radio = 14,039
search and print = 21,531
email and video = 10,008
social and radio = 7,588
print and radio = 12,916
search and no video = 34,085
radio or print or events = 79,516
? webinar and print and search
? at least 7 channels
? (not (events and radio and social)) and (events and no email)
everyone = 81,708
