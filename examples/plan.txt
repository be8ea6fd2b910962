channels: email, webinar, search
everyone = 50,000
email = 12,000
webinar = 3,000
search = 5,000
email and search = 1,500
? only search
