# Reviews

## 2027-01-08, at 0ae3a63

I tried about 130 odd lines, names, options and files, among them a link, a file cut short, the same counts twice, a full disk and the program's own output. I also ran about 58,000 generated campaigns of three to eight channels, with exact, rounded, ranged and slightly wrong counts. On 25,000 of them, a reader of my own checked the printed audiences against the counts and the bounds, and worked out `--percent` wherever there was a market. I saw no panic, misread line, wrong bound, wrong percentage or false contradiction. I found two bugs.

In the inputs below, `;` stands for a line break. Keep the lines in order.

### Bug 1: `--next` takes minutes where seconds would do

    channels: email, webinar, search, social, video, display, podcast, events; email = 59
    webinar <= 121; search <= 96; social = 47; video = 106; display >= 86; podcast = 94
    events <= 126; social and display = 17; webinar and social <= 16; display and events = 35
    email and video >= 14; email and social = 5; webinar and video <= 46; search and video = 38
    webinar and display >= 35; search and display <= 26; social and events >= 18
    display and podcast = 24; webinar and search = 34; webinar and events <= 53
    email and display >= 19; search and social >= 13; email and webinar = 23
    webinar and podcast = 33; social and podcast = 14; search and events <= 38
    social and video = 17; search and podcast = 32; video and events = 49; email and events = 21
    podcast and events = 33; video and display = 30; video and podcast = 33
    email and search >= 17; email and podcast = 15; email or webinar or podcast <= 209
    only webinar and events = 8; search and no display <= 70; at least 4 channels = 51
    at least 3 channels = 150; only video and display = 1; ? search or events
    ? video and display and podcast; ? video or podcast or events

**Right:** `--next --brief` takes seconds. README.md gives three for all 28 pairs, and warns of minutes only for far larger input. These counts fit a real audience, and without `--next` they take under a second.

**Seen:** 402 and 502 seconds in two runs, with no output until the end. With `study s: search and social` added, that one study takes 197 seconds, while `study s: search and video` takes two.

It's rare. Of about 3,400 runs of `--next` on mixed counts, three took over six minutes and two others over 40 seconds. Two of those three gave all 28 pairs as ranges. Another 2,500 runs, with only totals, pairs and a market, each took under ten seconds.

### Bug 2: a bound is called unconfirmed, though the same report shows an audience that meets it

    channels: email, webinar, search, social, video; email = 12115; webinar = 1026820
    search = 1284797; social = 531216; video = 372938; everyone = 1731003
    exactly 1 channels = 536368; exactly 3 channels = 431487; email or search or social = 1410876
    ? exactly 4 channels; ? email and social

**Right:** `email and social` is `at most 12,115`, and attainable. README.md says that a bound is unconfirmed "if no audience of whole people was found that meets it". The audience printed under `exactly 4 channels`, `At most 179,351` meets it: it has 12,114 `only email and webinar and social and video`, and one person who saw all five.

**Seen:** `at most 12,115 (unconfirmed)`, and "The nearest audience that was found has 12,114". Likewise, the nearest for `At most 179,351` is said to have 179,349, though the report's first audience has 179,350.

The bounds themselves hold. Of 25,000 campaigns, two had a bound wrongly marked, and 13 more had a "nearest" audience that another in the report beat. In one, it was 773,898 people from the bound, and the other was 6 from it.

### For the owner to decide

README.md or NOTES.md names each of these gaps. I tried them, and each could hurt a user.

1. **Contradictory counts can be answered, with exit code 0.** SPEC.md says that they're named first. Here everyone saw none, four or eight channels, so the totals have to add up to a multiple of 4, and they make 400,002. The program warns, and then prints `reached: at least 50,002 (unconfirmed), at most 100,000 (unconfirmed)`. A script that goes by the exit code would take that for an answer. The search gave up on 12 of 20,000 campaigns that were built to be hard, and on none of 10,000 more ordinary ones.

       channels: a, b, c, d, e, f, g, h; a = 50,000; b = 50,000; c = 50,000; d = 50,000; e = 50,000
       f = 50,000; g = 50,000; h = 50,002; at most 3 channels = 0
       at least 5 channels and at most 7 channels = 0

2. **A "nearest" audience can make a good bound look useless.** On six channels with all 15 pairs and each `only` count, `at least 4 channels` was at least 2,590,130, and the nearest audience had 28,117,930. Adding `at least 4 channels <= 2590200` turned up one within 70 people of the bound.

3. **With `--percent`, a promise can look broken.** For `channels: a, b; everyone = 3; a = 1; ? a and b`, it promises `at most 0.0 points wide` after `a and b`. Adding `a and b = 1` then gives `at least 33.3%, at most 33.4%`. This is the open question in NOTES.md.
