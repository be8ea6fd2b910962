channels: email, webinar, search

email = 12,000
webinar = 3,000
search = 5,000
email and search = 1,500
webinar and search = 2,200

? webinar and no email
