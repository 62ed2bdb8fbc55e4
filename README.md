# Renewed and Actually Served

This page shows new teammates how a site can go down a month after its certificate was renewed. It
replays an invented season, from March 1 to May 1. Each certificate is a ribbon, and each server is
an owl perched on the one that it's really serving. Of the five sites, one goes by the book, one
keeps failing validation, one has a near miss, one has an outage, and one is left for the audience
to save.

## Start it

The page is written in Stet, whose pages are experimental. It needs Node 22.15 or later to build.

    stet run --watch    # serves it at http://127.0.0.1:8080
    stet release        # writes static files to site/dist, for any folder of a web host
    stet prove          # proves the claims
    stet test --scripts # runs the tests, which need Chromium

## Give the lesson

**Play** takes about a minute and a half. To talk over it, turn on **Pause at each chapter**. Tap
any owl to open its card. **Guide** explains the owls, the keys, a card's words and tries, and has
two `openssl` commands for catching a real straggler. Here is a short lesson:

1. Open <http://127.0.0.1:8080/#69500/shop-3>, which is the outage. The shop has 59 days on paper,
   but shop-3 is "Down". Its card shows that the new file was copied, and the reload was "Missed".
2. Press **Next chapter** (the › over the story) twice, to reach "Your turn". Ask the room which
   server is next, and press **Show me**. It's cdn-4, with "3 days left".
3. Press **Reload now**. The owl falls back, and the card says "cdn-4 reloaded the old file."
4. Press **Copy now**, and then **Reload now**. The owl hops across, and has "62 days left".
5. Press **Next chapter**, which is now "Thursday: saved". **Your tries** lists the three presses,
   and **Link to this moment** copies an address that brings all of this back.

## What is proved, and what is only tested

The rules for what a server serves, which step it missed, where its owl perches and what comes of a
try are proved. Those for the controls, links and what stays in sight are only tested. Each rule
below is listed as one or the other, and the proofs have these limits:

- They're about what the page works out. Handing them the right minute, server and tries is only
  tested. So is showing their answers: the drawing, colors, buttons, keys, dates and spelling of
  labels.
- Those about tries cover any tries in this season, and the rest cover any season. Those about an
  owl's place cover up to four servers and 100 renewals in a site, a stage of 200 to 10,000 pixels,
  and dates within nine years of the season.
- They don't rule out a crash. That events are in order, and name real servers, is checked as the
  page is built and whenever tries are put among them.

The page has only been tried in Chromium, with phones and forced colors emulated, and no screen
reader.

## The rules

### Servers and renewals

These are proved:

- A server serves whatever was on its disk at its last successful reload, and its disk has whatever
  was newest at its last successful copy. So it moves only after an issue, a copy and a reload, in
  that order.
- Certificates last 90 days. A server's time left comes from the one that it serves, is rounded
  down, and is in hours for the last two days. It's down exactly when that one has expired, so a
  server that moves in the very minute of expiry was never down.
- "Actually served" is the least that a site's servers have left, and "On paper" is the newest
  certificate's time.
- A renewal is "Finished" exactly when every server serves the newly issued certificate, and is
  dated by the reload that moved the last one. While any is behind, the lane says "Unfinished" and
  how many have moved. Before an issue, it's not started, validating or failed.
- A server is a straggler, even if it's down, while a failed copy or reload holds it up, or if it's
  still behind two days after the issue.
- From a failed validation until the next issue, retries included, "Renewal blocked" replaces "Up to
  date". "Under a week left" and "Down" still come first, and a block doesn't make a straggler.
- The four totals count the renewals issued and finished, and the servers straggling and down.
- A ribbon isn't written off while a server is on it. Its time to spare, or its outage, is measured
  when the last one left, and it has neither if nobody served it.

### Owls and ribbons

These are proved:

- An owl is in the air for just the six hours after each of its own reloads, failed or not, or until
  the season's end if that's sooner. Its figures and its lane's change at the reload, and don't wait
  for it to land. No hop rises to a later ribbon than it serves.
- Otherwise it's level with the ribbon that it serves, and between its ends once that's six hours
  old.

These are only tested:

- A hop that has less time takes the same path, only quicker. It stays smooth if another reload
  comes.
- Owls stay on the stage and don't overlap, and one that's down is drawn fallen. No perched or
  fallen owl covers any of an expiry date or a failed validation's cross.
- A ribbon's end meets today's line as it expires.

### A server's card

These are proved:

- The card is about the latest certificate to be issued, and its advice fits the step that's
  missing. All three steps are done exactly when the server is serving that certificate.
- No step is blamed unless those before it are done. A straggler's card marks exactly one, the first
  that isn't, as "Failed", "Missed" or "Due now". A server that's waiting its turn keeps "Not yet".
- A step that hasn't been tried is "Missed" from two days after the issue, but a reload is "Due now"
  until the file has been on the disk for a day. A reload between the issue and the file's coming
  doesn't count, though the card mentions it.
- A step that's done or failed has its time and reason under it. A missed one that was only tried
  before the issue has its last time, failed or not: "Its last copy, Mon Mar 29, 11:20, was before
  the issue." "No copy was ever attempted" and "Nothing has told it to reload" are only said if it
  was never tried.

These are only tested:

- The advice's full wording is right, and so are the boxes for what's on the disk and what visitors
  get.
- The time left and its label are green just when the server is up to date. "Due now" is boxed and
  has an arrow, where "Missed" has a cross.

### Time, the story and the log

These are proved:

- A moment holds just the events up to it, and a jump to a minute of the season lands there.
- Stepping by event never passes over "Your turn", in either direction.
- The last chapter begins as cdn-4's first certificate expires. It says that cdn-4 is down while
  what it serves has expired. Otherwise it was saved if it moved in time, and came back if it
  didn't. Its start and its words are only tested.
- The log tells correctly whether a reload moved its server, read the old file or had nothing new.

These are only tested:

- A moment looks the same however it's reached, since all of it, even a hop, is worked out afresh
  from the minute and the tries. So there's no CSS transition or animation. Scrolling isn't part of
  a moment.
- 1× is 18 hours a second, and a third of that from a server's last day until it has landed. Playing
  always pauses at "Your turn".
- The slider, today's flag, a line of the log and stepping by event or chapter each move the time
  and pause. Stepping stops at each event once its motion is over. Opening a card or "Your tries"
  pauses too.
- K plays or pauses whichever control has the focus, unless the Guide is open, and holding it counts
  once. Space does the same, except that it presses a button or a switch that has the focus.
- From your earliest try's minute on, each chapter but the last is marked "In the original season".
- The log has a line for each event, latest first, and marks your tries. It scrolls back to its
  latest line at each new event, pause, jump or change to the tries, and when a card opens or
  closes.

### Tries

"Copy now", "Reload now" and "Fix the cause" each add a try at the minute showing. These are proved:

- A site has all of the season's own events so far, one for each of its tries so far, and no others.
  Within a minute its own come first, and then the tries in the order made.
- After one of the season's copies or reloads has failed, that step fails for you on that server,
  for the same reason, until the season's own success at it or a later fix. "Fix the cause" is
  offered just while that lasts, and copies and reloads nothing. So adding or removing a try can
  change a later one's outcome.
- Even so, adding a try changes no event before its minute, changes no other server's file or
  certificate, and leaves no server with less time.
- The list of tries stays in the order of time, takes another unless it has 20, and loses only the
  one that's removed.
- "Your last try" on a card is that server's last try up to the minute showing, or its very last if
  they're all ahead. There's none just if it has no tries. So a new try is told of at once, but
  after a rewind the latest press may not be. The event found for a try is its own, and it has none
  while ahead.

These are only tested:

- A try pauses the replay. After a reload it runs on until the owl lands, through the start of any
  chapter, even "Your turn". A try over the limit gets a message, and neither pauses nor changes
  anything.
- "Your last try" gives the try's time, and is marked for a screen reader to announce at each press.
  It and "Your tries" say what came of a try in the log's words, and in red if the log does. Until
  the replay reaches it, they say "Still ahead".
- "Your tries" opens from the masthead, or on a phone from the card too. It lists every try, removes
  one or all, and closes when the last goes. The keys still move the time while it's open.
- For each site with a try, even one that's ahead, it compares the renewal's status and the time
  down so far, with your tries and without.

### Links

These are only tested:

- A link has the minute, the open card's server, which may be empty, and the tries in order, as in
  `#81000/cdn-4/80640.copy.cdn-4,80640.reload.cdn-4`. The steps are `copy`, `reload` and `fix`.
- Opening one replaces your tries with its own, put in the order of time. If it has over 20, or any
  that's unreadable, outside the season or for an unknown server, it opens with none and says so. It
  does the same, at the season's start, if it has tries and its own minute is damaged.

### What stays in sight

These hold with any tries, and are only tested:

- In any window of at least 1024 by 720, all five lanes, every perched or fallen owl, the chapter,
  the controls, and a card's buttons and last try are in sight with no scrolling. The days are
  squeezed to make room, but an owl's words are at least 9.5 pixels. The last try never moves the
  buttons by appearing, and what's under it scrolls if the card doesn't fit.
- In a window under 1024 pixels wide, a stage under 800 keeps today in the middle, and slides the
  ribbons past.
- In any window of at least 667 by 375, or 320 by 568, a tap, a link, "Show me" or turning the phone
  shows the whole owl and the top of its card, with its name, days and buttons. A card that doesn't
  fit scrolls, and each of these takes it back to its top, even if it's the same server's.
- Adding or removing a try brings the owl back into sight, and the page follows the hop after
  "Reload now". Otherwise the page and the card stay where they've been scrolled to as the time
  changes.
- Up to 900 pixels wide, a card floats over the stage with its owl above it, even at 375 by 560. In
  a wider window it's beside the stage, and stays in sight as the page scrolls. If that's 600 high
  or less, the card takes the chapter's place, and the chapter goes under the stage until it's
  closed.
- With forced colors on, in light or dark, the ribbons, their words, an outage's stripe and today's
  line all show. A ribbon that everyone has left is hollow.

## Known limits

- The released page needs a web host, and doesn't run from a file.
- Reloading the page drops the tries, unless a link has them. A double click on a bin removes two.
- With the clipboard refused, a long link overflows its message on a narrow phone, and can push the
  × off the screen.
- At 1366 by 625, the cdn lane is behind the controls until you scroll. At 667 by 375, "Your last
  try" can be below the card's fold.
- In a very tall, narrow window, such as 800 by 1800, an open card covers part of the controls.
- In dark forced colors, the current chapter's number under the slider is hard to read.

## The code

The code is in site/src, with each file's tests and styles beside it. The stage has room for four
servers and one renewal in each site, and tests hold the season to that.

| Files | What they hold |
|-|-|
| sites, replay, diagnosis, progress | Servers and renewals |
| tries, causes, rerun, comparison | The list of tries, what comes of them, and what they've changed |
| history, weaving | What events and tries mean, kept apart for the claims to judge the code by |
| season, story | The invented events, and the narration |
| camera, layout | Where things are |
| durations, pace, stepping, playhead | How long motions take, and how the time moves |
| calendar, checklist, journal, bookmark | Times, cards, the log and what came of a try, and links, as text |
| player, selection, keyboard | The page's state |
| app, views/ | What's drawn |
| views/in_sight | When to scroll to an owl and its card, and the room that they need |
| helpers, views/driving, views/screens | What the tests share |

The scripts in test/ check what page tests can't, such as pixels, colors and a refused clipboard,
and share test/support. `stet prove` keeps proofs/.

Of Stet's parts, the page uses the look, icons, dialog, toasts, tooltips, shortcuts, code_view and
data_table. The log and the list of tries don't use data_table, since each has one fixed order and
no columns. The stage doesn't use zoomable, since it lays itself out for the window and a drag on
its ruler moves the time.
