# Renewed and Actually Served

A replay of two made-up months of certificate renewals, for showing new teammates how a site can go
down a month after it was renewed. Each certificate is a ribbon, and each server is an owl perched on
the one that it's really serving. Of the five sites, one goes by the book, one keeps failing
validation, one has a near miss, one has an outage, and one is left for the audience to solve.

    stet run --watch    # serves it at http://127.0.0.1:8080
    stet test --scripts # needs Chromium
    stet prove
    stet release        # writes a static site to site/dist, which works in any folder

It's written in Stet, needs Node 22.15 or later to build, and has no server. Stet's pages are
experimental, and this one has only been tried in Chromium.

## Using it

- **Play** the season, which takes about a minute and a half at 1×. To talk over it, turn on
  **Pause at each chapter**. Playing always pauses on reaching "Your turn".
- **K** plays or pauses whichever control has the focus, unless the Guide is open. Holding it counts
  once. Space does the same, except that it presses a button or a switch that has the focus.
- **Scrub** with the slider, or drag today's flag. Step by event or by chapter, or press a line of
  the log to go back to it. Each of these pauses the replay. Stepping by event stops at "Your turn"
  too, in both directions.
- **Tap an owl** to pause and see which step it missed, what's on its disk and what its visitors get.
- **Try a fix** with the buttons on its card, and see what that changed under **Your tries**.
- **Link to this moment** copies an address that opens at the same minute and server, with the same
  tries.
- **Guide** has the legend, the keys, what a card's words mean, how tries work, and two `openssl`
  commands for catching a real straggler.

## Trying your own fixes

**Tries.** "Copy now" and "Reload now" each pause the replay, and add a try at the minute showing. A
try is an event like any other, and the log marks it as yours. After a reload, the replay runs on for
the hop's six hours and pauses. The season's own events all still happen. Within a minute they come
first, and then your tries in the order made. A try with nothing to do is harmless.

**Causes.** From one of the season's failed copies or reloads, that step fails for you too on that
server, for the same reason, until the season's own success at it. Meanwhile the card offers "Fix the
cause", which ends that, but copies and reloads nothing. An outcome always follows from what came
before, so adding or removing an earlier try can change a later one's.

**Your last try** is a line under a card's buttons. It gives the time of that server's last try up to
the minute showing, and what came of it in the words of "Your tries". So it tells of each press at
once, and a refused try or one of the season's events never replaces it. It's red when the log has
that try in red, and a screen reader announces it. If you rewind to before all of a server's tries, it
gives the last of them as "Still ahead". A link's tries get the line too. Removing a try brings back
the one before it, and a server with no tries has no line.

**Your tries** lists them all by time, including those still ahead, and removes any one or all. The
limit is 20, and another is refused with a message. For each site that you've touched, it compares
the renewal's status and the time down so far, with your tries and without.

**Thursday.** The season ends on May 1 at 00:00, so cdn-4 goes down unless you save it. The last
chapter, at its expiry, says whether it was saved, is down, or went down and came back. From your
earliest try's minute on, the other chapters are marked "In the original season".

**Links** carry the tries in the list's order, as in `#81000/cdn-4/80640.copy.cdn-4,80640.reload.cdn-4`.
The steps are `copy`, `reload` and `fix`, and the middle part is empty if no card is open. Opening a
link replaces your tries with its own. If it has over 20, or any that's unreadable, outside the season
or for an unknown server, it opens with none and says so.

## Its rules

Each rule says what's proved of it, and what's only tested. These limits apply to them all:

- The proofs are about what the page works out. Handing them the right minute, server and tries is
  only tested, and so is showing their answers: the drawing, the colors, the buttons and keys, how
  dates are written, and the spelling of labels such as "Missed" and "Up to date".
- The proofs about tries cover any tries in this season. The rest cover any season.
- They don't rule out a crash. That a season's events are in the order of time, and name servers that
  exist, is checked as the page is built, and again whenever tries are put among them.

**A server's time left comes from the certificate that it's serving.**

- Proved: the time left, and its rounding. A server is down exactly when that certificate has expired.
  "Actually served" is the least that any of a site's servers has, and "On paper" is the newest
  certificate's.

**A server moves only when it reloads with the new file.**

- Proved: it serves whatever was on its disk at its last successful reload, and its disk has whatever
  was newest at its last successful copy. So it has left its first certificate exactly when there's
  been an issue, a copy and a reload, in that order.

**An owl perches on the ribbon that it's serving.**

- Proved: it's in the air for just the six hours after each of its own reloads, failed or not, or until
  the season's end if that's sooner. So no owl is in the air at the end, with any tries. Otherwise it's
  level with that ribbon, and between its ends once the ribbon is six hours old. No hop rises to a
  later ribbon. This covers up to four servers and 100 renewals in a site, a stage of 200 to 10,000
  pixels, and dates within nine years of the season.
- Only tested: the rest of a hop's path, which is the same for a quicker one, and stays smooth if
  another reload comes in mid-hop. Owls stay in sight and don't overlap, and one whose certificate has
  expired is drawn fallen. A ribbon's end meets today's line as it expires.

**A renewal is finished only when its last server has moved.** That's at the server's reload, and
doesn't wait for its owl to land.

- Proved: it's "Finished" exactly when a new certificate was issued and every server is serving the
  newest, and is dated by the reload that moved the last one. While any server is behind, its lane says
  "Unfinished", and how many have moved. Before an issue, it's at the right stage: not started,
  validating or failed. The four totals are right.
- Also proved: a ribbon isn't written off while a server is on it. Its time to spare, or its outage, is
  measured when the last one left, and it has neither if nobody served it.

**No server reads "Up to date" while its site's renewal is blocked.**

- Proved: from a failed validation until the next issue, retries included, it's "Renewal blocked"
  instead. "Under a week left" and "Down" still come first, and a block doesn't make a straggler.
- Only tested: a card's time left and its label are green just when it's up to date.

**The card blames the right step.** Its marks go by the latest renewal. If a missed step was only
tried before that was issued, the card gives the last time, whether or not it worked: "Its last copy,
Mon Mar 29, 11:20, was before the issue."

- Proved: who counts as a straggler, which advice is at the top, and each step's mark, with the time
  and reason under it. All three steps are done exactly when the server is serving that renewal's
  certificate. No step is blamed unless those before it are done.
- Also proved: "No copy was ever attempted" and "Nothing has told it to reload" are only said of a
  server that has had no such step, even a failed one.
- Only tested: the advice's full wording, and the two boxes at the card's foot.

**Every straggler's card marks exactly one step** "Failed", "Missed" or "Due now".

- Proved: it's the first step that isn't done, whether or not the server is down. A straggler's reload
  is "Due now" from when it has the new file until that reload is done, has failed or is missed. A
  server that's only waiting its turn keeps "Not yet".
- Only tested: "Due now" is boxed and has an arrow, where "Missed" has a cross.

**The log says what each event did.**

- Proved: whether a reload moved its server, read the old file or had nothing new.
- Only tested: which lines the log has, their order and their words.

**A try does no harm.**

- Proved: adding a try changes no event before its minute, changes no other server's file or
  certificate, and leaves no server with less time. That holds even if it changes how later tries
  turn out.

**A try's outcome follows from what came before.**

- Proved: a site has all of its own events so far, one for each of its tries so far, and no others.
  Within a minute its own come first, and then the tries in the order made. A try fails just while its
  step has a cause, and gives the season's reason. A server needs a fix just while it has such a cause.
- Also proved: the list stays in order, takes a try unless it has 20, and loses only the one that's
  removed.
- Only tested: the six hours after a reload, the comparison with and without tries, and links.

**A card's last try is its own server's.** It goes by the season's clock, and not by the order of the
presses, so after a rewind the line may not tell of the latest press.

- Proved: the try chosen is that server's last up to the minute showing, or its very last if they're
  all ahead. There's none just if it has no tries. A new try is the one chosen at its own minute. The
  event found for it is on that server at that minute, and there's none while it's ahead.
- Only tested: the line that's made from these, and that it's marked for a screen reader to announce
  at each press. No real screen reader has been tried.

**Stepping by event never passes over "Your turn".**

- Proved: that holds in both directions, with any tries.
- Only tested: stepping also stops at each event, and playing pauses at "Your turn".

**The last chapter tells what became of cdn-4.**

- Proved: which ending applies. It's down just while the certificate that it serves has expired.
  Otherwise it was saved if it moved by the minute of expiry, and came back if it didn't.
- Only tested: the chapter has that ending's words, and the right chapters are marked "In the original
  season".

**A moment looks the same however it's reached.** All that's shown of the season, even a hop, is
worked out afresh from the minute and the list of tries. How far the page or a card has been scrolled
isn't part of a moment.

- Proved: a moment holds just the events up to it, and a jump to a minute of the season lands there.
- Only tested: the picture matches. Page tests play, jump, rewind, scroll the log, and make and remove
  tries, and then compare the words and the layout. test/same_look.mjs compares the built page's
  pixels at four moments, on a wide light screen and a narrow dark one. That script and a test of the
  style sheets also fail on any CSS transition or animation.

## What stays in sight

These hold with any tries, and are only tested.

- In any window of at least 1024 by 720, all five lanes, every perched or fallen owl, the chapter and
  the controls are in sight together with no scrolling, and so are an open card's buttons and its
  "Your last try" line. The days are squeezed to make room, and the owls aren't: their words are at
  least 9.5 pixels there. The line never moves the buttons by appearing. If a card doesn't fit, the
  steps and the two boxes scroll under the line.
- In any window of at least 667 by 375, or 320 by 568, a card's name, days and buttons are in sight
  with its whole owl when it opens, by a tap, a link or "Show me", and after turning the phone. Adding
  or removing a try brings the owl back into sight too, and the page follows the hop after "Reload now".
- At 900 pixels or narrower, a card floats over the stage, and the page scrolls so that its owl is
  above it, even at 375 by 560. In a wider window it's beside the stage, and stays in sight as the page
  scrolls. If that's 600 high or less, the card takes the chapter's place, and the chapter goes under
  the stage until it's closed.
- A card that doesn't fit scrolls. A tap, a link or "Show me" opens it at its top, even if it's the same
  server's, and turning the phone takes it back there.
- No perched or fallen owl covers any of an expiry date, or of a failed validation's cross.
- With forced colors on, as in Windows' contrast themes, the ribbons, an outage's stripe and today's
  line show in light and in dark, and the words on the ribbons can be read. A ribbon that everyone has
  left is hollow. Forced colors have only been emulated.

## Where the brief was silent

- Certificates last 90 days. Time left is rounded down, and is in hours for the last two days.
- A server is a straggler while a failed copy or reload is holding it up, or if it's still behind two
  days after the renewal. It still counts as one while it's down.
- A card is about the latest certificate to be issued. A step that hasn't been tried is "Missed" from
  two days after that, but a reload isn't until the file has been on the disk for a day. A reload from
  before the file came doesn't count, though the card mentions it.
- A hop starts at the reload and lasts six hours of the season. One that begins in the last six hours
  is quicker, and lands at the season's end. One that begins at the end lands at once. The figures
  change at the reload, so an owl that has spread its wings already shows its new days. Stepping to an
  event stops once its motion is over.
- 1× is 18 hours a second. From a server's last day until it has landed, that drops to a third.
- The log scrolls back to its latest line at each new event, each pause or jump, each change to the
  tries, and when a card opens or closes. As the time changes, the page and the card stay where
  they've been scrolled to, except that the page follows the hop after "Reload now".
- The six hours after "Reload now" don't count as playing, so they run through the start of any
  chapter, even "Your turn". They stop at the season's end.
- A server that moves in the very minute of its expiry was never down, and counts as saved.
- A refused try doesn't pause the replay. A fix from before a failure doesn't prevent it.
- "Your tries" opens from the masthead, or on a phone from the card too, and pauses the replay. The
  keys still move the time while it's open. It closes when its last try is removed. A try that's still
  ahead shows no outcome, but its site counts as touched.
- A link's tries are put in the order of time if they aren't already. If its own minute is damaged
  and it has tries, it opens at the start with none, and says so.
- In a window narrower than 1024 pixels, a stage under 800 keeps today in the middle, and slides the
  ribbons past it.

## The code

It's all in site/src, with each file's tests and styles beside it. test/ has the scripts that
look at pixels, colors, scrollbars and what's in sight, and proofs/ is kept by `stet prove`.

| Files | What they hold |
|-|-|
| sites, replay, diagnosis, progress, playhead | The rules, and their claims |
| tries, causes, rerun, comparison | The list of tries, what comes of them, and what they've changed |
| history, weaving | What the events and the tries mean, for the claims to judge the code by |
| season, story | The invented events, and the narration |
| camera, layout, pace | Where things are, and how fast they go |
| calendar, checklist, journal, bookmark | Times, cards, the log and links, as text |
| player, selection, keyboard | The page's state |
| app, views/ | What's drawn |

The stage has room for four servers and one renewal in each site, and tests hold the season to that.

Of Stet's parts it uses the look, icons, dialog, toasts, tooltips, shortcuts and code_view, and
data_table for the comparison. The log and the list of tries don't use data_table, since each is a
feed in one fixed order and has no columns. It leaves out zoomable, since the stage lays itself out
for the window and a drag on its ruler moves the time.
