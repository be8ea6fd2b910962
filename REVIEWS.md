# Reviews

## 2027-01-08, at 0ae3a63

I tried about 130 odd lines, names, options and files, among them a link, a file cut short, the same counts twice, a full disk and the program's own output. I also ran about 58,000 generated campaigns of three to eight channels, with exact, rounded, ranged and slightly wrong counts. On 25,000 of them, a reader of my own checked the printed audiences against the counts and the bounds, and worked out `--percent` wherever there was a market. I saw no panic, misread line, wrong bound, wrong percentage or false contradiction. I found two bugs.

In the inputs below, `;` stands for a line break. Keep the lines in order.

### Bug 1: `--next` takes minutes where seconds would do

    channels: email, webinar, search, social, video, display, podcast, events; email = 59
    webinar <= 121; search <= 96; social = 47; video = 106; display >= 86; podcast = 94
    events <= 126; social and display = 17; webinar and social <= 16; display and events = 35
    email and video >= 14; email and social = 5; webinar and video <= 46; search and video = 38
    webinar and display >= 35; search and display <= 26; social and events >= 18
    display and podcast = 24; webinar and search = 34; webinar and events <= 53
    email and display >= 19; search and social >= 13; email and webinar = 23
    webinar and podcast = 33; social and podcast = 14; search and events <= 38
    social and video = 17; search and podcast = 32; video and events = 49; email and events = 21
    podcast and events = 33; video and display = 30; video and podcast = 33
    email and search >= 17; email and podcast = 15; email or webinar or podcast <= 209
    only webinar and events = 8; search and no display <= 70; at least 4 channels = 51
    at least 3 channels = 150; only video and display = 1; ? search or events
    ? video and display and podcast; ? video or podcast or events

**Right:** `--next --brief` takes seconds. README.md gives three for all 28 pairs, and warns of minutes only for far larger input. These counts fit a real audience, and without `--next` they take under a second.

**Seen:** 402 and 502 seconds in two runs, with no output until the end. With `study s: search and social` added, that one study takes 197 seconds, while `study s: search and video` takes two.

It's rare. Of about 3,400 runs of `--next` on mixed counts, three took over six minutes and two others over 40 seconds. Two of those three gave all 28 pairs as ranges. Another 2,500 runs, with only totals, pairs and a market, each took under ten seconds.

### Bug 2: a bound is called unconfirmed, though the same report shows an audience that meets it

    channels: email, webinar, search, social, video; email = 12115; webinar = 1026820
    search = 1284797; social = 531216; video = 372938; everyone = 1731003
    exactly 1 channels = 536368; exactly 3 channels = 431487; email or search or social = 1410876
    ? exactly 4 channels; ? email and social

**Right:** `email and social` is `at most 12,115`, and attainable. README.md says that a bound is unconfirmed "if no audience of whole people was found that meets it". The audience printed under `exactly 4 channels`, `At most 179,351` meets it: it has 12,114 `only email and webinar and social and video`, and one person who saw all five.

**Seen:** `at most 12,115 (unconfirmed)`, and "The nearest audience that was found has 12,114". Likewise, the nearest for `At most 179,351` is said to have 179,349, though the report's first audience has 179,350.

The bounds themselves hold. Of 25,000 campaigns, two had a bound wrongly marked, and 13 more had a "nearest" audience that another in the report beat. In one, it was 773,898 people from the bound, and the other was 6 from it.

### For the owner to decide

README.md or NOTES.md names each of these gaps. I tried them, and each could hurt a user.

1. **Contradictory counts can be answered, with exit code 0.** SPEC.md says that they're named first. Here everyone saw none, four or eight channels, so the totals have to add up to a multiple of 4, and they make 400,002. The program warns, and then prints `reached: at least 50,002 (unconfirmed), at most 100,000 (unconfirmed)`. A script that goes by the exit code would take that for an answer. The search gave up on 12 of 20,000 campaigns that were built to be hard, and on none of 10,000 more ordinary ones.

       channels: a, b, c, d, e, f, g, h; a = 50,000; b = 50,000; c = 50,000; d = 50,000; e = 50,000
       f = 50,000; g = 50,000; h = 50,002; at most 3 channels = 0
       at least 5 channels and at most 7 channels = 0

2. **A "nearest" audience can make a good bound look useless.** On six channels with all 15 pairs and each `only` count, `at least 4 channels` was at least 2,590,130, and the nearest audience had 28,117,930. Adding `at least 4 channels <= 2590200` turned up one within 70 people of the bound.

3. **With `--percent`, a promise can look broken.** For `channels: a, b; everyone = 3; a = 1; ? a and b`, it promises `at most 0.0 points wide` after `a and b`. Adding `a and b = 1` then gives `at least 33.3%, at most 33.4%`. This is the open question in NOTES.md.

## 2027-01-08, at d45b6d0

The code is the same as in the review above, so I looked where that one didn't, and mostly at contradictory counts.

- **Contradictions:** 8,000 campaigns of three to six channels with nested phrases, of which 1,583 were contradictory. The counts that weren't named were always answered, and none of the 60 contradictions that only whole people have named a count that it didn't need. Shuffling and repeating the counts never changed an exit code or a summary.
- **Shapes of data:** about 1,800 campaigns, with full tables of overlaps or of combined reach, equal counts, channels that never meet or that lie inside others, one count off by one, and counts next to 2^32, 2^64 and 2^128. On these I looked only at exit codes, warnings and times.
- **Input:** about 50 odd cases, among them pipes, a slow writer, closed streams, names in other scripts, 20,000 digits, two million lines, 2,000 studies and the limit on nesting.

I saw no panic or misread line, and those checks showed no wrong answer. I found two bugs, both of speed, and both without `--next`. Times were taken with up to four runs at once on four cores.

### Bug 3: a rounded table of combined reach takes minutes to be called contradictory

The input is the reach of each mix of eight channels, in a market of a million, rounded to the nearest thousand. This Python prints it:

    from math import prod
    names = "email webinar search social video display podcast events".split()
    shares = [22, 20, 27, 21, 17, 26, 32, 46]
    print("channels:", ", ".join(names))
    for m in range(1, 256):
        seen = [i for i in range(8) if m >> i & 1]
        reach = 1 - prod(1 - shares[i] / 100 for i in seen)
        print(" or ".join(names[i] for i in seen), "=", 1000 * round(1000 * reach))

**Right:** a contradiction is named in seconds. The first 32 lines contradict each other, and alone they take 0.03 seconds. The same table rounded to whole people is answered in 0.2. README.md says that input far from "a few overlaps" can take minutes, but it gives two seconds for all 255 overlaps, and this table is the same size.

**Seen:** 510 seconds, with no output until the end. It then names one contradiction, of 163 lines.

It's common for such tables. Of 20 from random audiences, rounded to the nearest hundred, 11 took over a minute. The four of those that I let finish took 145 to 272 seconds. With seven channels, 30 tables each took under three seconds.

### Bug 4: one count that's off by one turns an instant answer into three minutes

As above, `;` stands for a line break.

    channels: email, webinar, search, social, video, display, podcast, events; email = 53
    webinar = 79; search = 31; social = 2; video = 45; display = 96; podcast = 32; events = 201
    email and webinar = 13; email and search = 4; webinar and search = 8; email and social = 0
    webinar and social = 0; search and social = 0; email and video = 7; webinar and video = 11
    search and video = 6; social and video = 0; email and display = 16; webinar and display = 26
    search and display = 8; social and display = 1; video and display = 14; email and podcast = 5
    webinar and podcast = 9; search and podcast = 2; social and podcast = 0; video and podcast = 7
    display and podcast = 12; email and events = 36; webinar and events = 53
    search and events = 21; social and events = 2; video and events = 32; display and events = 65
    podcast and events = 23; only email = 7; only webinar = 10; only search = 3; only social = 0
    only video = 5; only display = 13; only podcast = 3; only events = 54; exactly 3 channels = 56
    exactly 5 channels = 3; exactly 8 channels = 0

**Right:** the contradiction is named in seconds. With the true count, `exactly 5 channels = 2`, or without that line, the answer takes 0.05 seconds. For all 28 pairs with such counts, README.md's worst time is 20 seconds.

**Seen:** 186 and 201 seconds in two runs, with no output until the end. The report is right: it names 45 of the 47 counts, and without any one of those the other 44 are answered.

Of 200 campaigns like this, with all 28 pairs and one `exactly` count that may be off by one, five took over a minute and 11 more took over 15 seconds. With 20 pairs or fewer, or seven channels, 400 campaigns each took under eight seconds.

### For the owner to decide

The numbers go on from the list above.

4. **Counts that a real audience fits can get the warning that they "may contradict each other".** README.md says that the search seldom gives up, and I saw it once. Here it does, and shows no audience. Adding `--ask "exactly 3 channels"` makes the warning go away, and adding `reached = 8500` turns up an audience at once. So whether a user is told to doubt their counts can depend on what they ask.

       channels: email, webinar, search, social, video, display, podcast; email = 2159
       webinar = 3724; search = 2286; social = 739; video = 1782; display = 2717; podcast = 3035
       email and webinar = 435; email and search = 791; webinar and search = 753
       email and social = 171; webinar and social = 189; search and social = 195
       email and video = 259; webinar and video = 923; search and video = 418; social and video = 133
       email and display = 962; webinar and display = 661; search and display = 850
       social and display = 224; video and display = 363; email and podcast = 561
       webinar and podcast = 1439; search and podcast = 776; social and podcast = 236
       video and podcast = 705; display and podcast = 720; only email = 420; only webinar = 978
       only search = 275; only social = 119; only video = 235; only display = 621; only podcast = 483
       exactly 4 channels = 503

5. **A contradiction may name far more lines than a user can act on.** Each named count is needed, as promised, but the set may not be the smallest. Bug 3's report names 163 lines, where 31 would do. Bug 4's names 45, and has no sum to check.
