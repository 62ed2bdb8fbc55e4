# Renewed and Actually Served

A replay of two made-up months of certificate renewals, for showing new teammates how a site can go
down a month after it was renewed. Each certificate is a ribbon, and each server is an owl perched on
the one that it's really serving. Of the five sites, one goes by the book, one keeps failing
validation, one has a near miss, one has an outage, and one is left for the audience to solve.

    stet run --watch    # serves it at http://127.0.0.1:8080
    stet test --scripts # needs Chromium
    stet prove
    stet release        # writes a static site to site/dist, which works in any folder

It's written in Stet, needs Node 22.15 or later to build, and has no server. Stet's pages are
experimental, and this one has only been tried in Chromium.

## A question for the owner

**Is it right that "Your last try" goes by the season's clock?** The ticket asks for the try made most
recently, kept until the next one. But a moment has to look the same however it's reached, and a link
lists tries by time, so it can't say which of two minutes was tried first. That rule was kept. It only
shows when a server has tries at different minutes, and you rewind past one, or go forward past one
that you made earlier. The line then tells of the last one up to the minute showing. Following the
order of the presses would need links to carry that order.

## Using it

- **Play** the season, which takes about a minute and a half at 1×. To talk over it, turn on
  **Pause at each chapter**. Playing always pauses on reaching "Your turn".
- **K** plays or pauses whichever control has the focus, unless the Guide is open. Holding it counts
  once. Space does the same, except that it presses a button or a switch that has the focus.
- **Scrub** with the slider, or drag today's flag. Step by event or by chapter, or press a line of
  the log to go back to it. Each of these pauses the replay. Stepping by event stops at "Your turn"
  too, in both directions.
- **Tap an owl** to pause and see which step it missed, what's on its disk and what its visitors get.
- **Try a fix** with the buttons on its card, and see what that changed under **Your tries**.
- **Link to this moment** copies an address that opens at the same minute and server, with the same
  tries.
- **Guide** has the legend, the keys, what a card's words mean, how tries work, and two `openssl`
  commands for catching a real straggler.

## Trying your own fixes

**Tries.** "Copy now" and "Reload now" each pause the replay, and add a try at the minute showing. A
try is an event like any other, and the log marks it as yours. After a reload, the replay runs on for
the hop's six hours and pauses. The season's own events all still happen. Within a minute they come
first, and then your tries in the order made. A try with nothing to do is harmless.

**Causes.** From one of the season's failed copies or reloads, that step fails for you too on that
server, for the same reason, until the season's own success at it. Meanwhile the card offers "Fix the
cause", which ends that, but copies and reloads nothing. An outcome always follows from what came
before, so adding or removing an earlier try can change a later one's.

**Your last try** is a line under a card's buttons. It gives the time of that server's last try up to
the minute showing, and what came of it in the words of "Your tries". So it tells of each press at
once, and a refused try or one of the season's events never replaces it. It's red when the log has
that try in red, and a screen reader announces it. If you rewind to before all of a server's tries, it
gives the last of them as "Still ahead". A link's tries get the line too. Removing a try brings back
the one before it, and a server with no tries has no line.

**Your tries** lists them all by time, including those still ahead, and removes any one or all. The
limit is 20, and another is refused with a message. For each site that you've touched, it compares
the renewal's status and the time down so far, with your tries and without.

**Thursday.** The season ends on May 1 at 00:00, so cdn-4 goes down unless you save it. The last
chapter, at its expiry, says whether it was saved, is down, or went down and came back. From your
earliest try's minute on, the other chapters are marked "In the original season".

**Links** carry the tries in the list's order, as in `#81000/cdn-4/80640.copy.cdn-4,80640.reload.cdn-4`.
The steps are `copy`, `reload` and `fix`, and the middle part is empty if no card is open. Opening a
link replaces your tries with its own. If it has over 20, or any that's unreadable, outside the season
or for an unknown server, it opens with none and says so.

## Its rules

The proofs cover any season, and so this one with any tries. Those about tries themselves cover any
tries in this season. They say nothing of a call that panics. That a season's events are in the order
of time, and name servers that exist, is checked as the page is built, and again whenever tries are
put among them. The proofs stop at the values that the views are given. How those are drawn, and how a
date is written, are only tested.

**A server's time left comes from the certificate that it's serving.** That's proved, of the count in
minutes and of its rounding. So is that a server is down exactly when that certificate has expired,
that "Actually served" is the least that any of a site's servers has, and that "On paper" is the
newest certificate's.

**A server moves only when it reloads with the new file.** It's proved that at any moment a server is
serving whatever was on its disk at its last successful reload, and that its disk has whatever was
newest at its last successful copy. So it has left its first certificate exactly when there's been an
issue, a copy and a reload, in that order.

**An owl perches on the ribbon that it's serving.** It's proved that an owl is in the air for just the
six hours after each of its own reloads, failed or not, and is otherwise at that ribbon's level. It's
also proved that its middle is between the ribbon's ends, once the ribbon is six hours old. That part
covers up to four servers, a stage of 200 to 10,000 pixels, and dates within nine years of the season.
For up to 100 renewals, no hop rises to a later ribbon than its server is serving, which is proved
too. The rest of a hop's path, that it has no jump when another reload comes in mid-hop, that owls
stay in sight and don't overlap, and that a ribbon's end lines up with today's line as it expires, are
only tested.

**A renewal is finished only when its last server has moved.** It's proved to be called finished
exactly when a new certificate was issued and every server is serving the newest, and to be dated by
the reload that moved the last one. The four totals are proved. So is that a ribbon isn't written off
while a server is on it, that its time to spare, or its outage, is measured when the last one left,
and that it has neither if nobody served it. While any server is behind, its lane is proved to say
"Unfinished", and how many have moved. Before an issue, which stage the renewal is at is proved, and
the words for it are only tested. "Finished" comes at the last server's reload, and doesn't wait for
its owl to land.

**A try does no harm.** Take any tries, and the same ones but for one. It's proved that before that
try's minute both have the same events, that every other server always has the same file and
certificate in both, and that no server ever has less time with it than without. That includes
whatever it does to the outcomes of later tries.

**A try's outcome follows from what came before.** It's proved that a moment has all of the season's
events so far, one for each try so far, and no others, in the order given above, and that a try fails
just while its step has a cause, with the season's reason. So is when a server has a cause to fix,
and that the list stays in order, takes a try unless it has 20, and loses only the one that's removed.
The buttons, the six hours after a reload, the comparison and links are only tested.

**A card's last try is its own server's.** It's proved that the try chosen for a card is on that
server, that there's one just if the server has any, and that it's the last up to the minute showing,
or the very last if they're all ahead. So is that a new try is the one chosen at its own minute. It's
also proved that the event found for it is at that try's minute and on its server, and that there's
none while it's ahead. That the card puts these together is only tested, as are the line's words, its
color, and that it's a status which changes with each press. No real screen reader has been tried.

**Stepping by event never passes over "Your turn".** That's proved of the minute that's stepped to,
in both directions and with any tries. The buttons and their keys are only tested.

**The last chapter tells the truth.** It's proved that cdn-4 is called down just while its certificate
has expired, and otherwise saved just if it moved by the minute of expiry. The chapter's words, and
which chapters are marked, are only tested. So is that playing pauses at "Your turn".

**A moment looks the same however it's reached.** All that's shown of the season is worked out afresh
from the minute and the list of tries, which keeps no outcomes. Even the hops and the unrolling run on
the season's clock. It's proved that a moment holds just the events up to it, and that a jump within
the season lands on its minute. That the picture matches is only tested, in five ways:

- A page test plays, jumps and rewinds to four moments, and compares the words and where everything is.
- Two more make and remove tries, and compare the page with its link's.
- Another scrolls the log, reaches one moment in six ways, and compares the layout with its link's.
- Page tests can't see colors, so test/same_look.mjs compares the built page's pixels, on the real
  clock. It takes four moments, one with tries, on a wide light screen and a narrow dark one, and
  also fails if anything there has a transition or an animation.
- A test reads the project's style sheets, and fails if any rule has one.

**No server reads "Up to date" while its site's renewal is blocked.** From a failed validation until
the next issue, retries included, "Renewal blocked" takes the place of those words. "Under a week
left" and "Down" still come first, and a block doesn't make a straggler. Which of these a server gets
is proved. Their spelling is only tested, and so is that a card's time left and its label are green
just when it's up to date.

**The card blames the right step.** Each step's mark is proved against the events, and so are its
words, with the event whose time and note they give. So is which advice is at the top, and who counts
as a straggler. All three steps are done exactly when the server is serving the latest renewal's
certificate, and no step is blamed unless those before it are done. The advice's full wording and the
two boxes at the card's foot are only tested. So is the log, though what it finds that each reload
did is proved.

**Every straggler's card marks exactly one step** "Failed", "Missed" or "Due now", and it's the first
that isn't done. That's proved, whether or not the server is down. So is that a straggler's reload is
"Due now" from when it has the new file until that reload is done, has failed or is missed, and that
a server which is only waiting its turn keeps "Not yet". "Due now" is boxed and has an arrow, where
"Missed" has a cross. The arrow and the cross are only tested.

## What stays in sight

These hold with any tries, and are only tested.

- In any window of at least 1024 by 720, all five lanes, every perched or fallen owl, the chapter and
  the controls are in sight together with no scrolling, and so are an open card's buttons and its
  "Your last try" line. The days are squeezed to make room, and the owls aren't: their words are at
  least 9.5 pixels there. The line never moves the buttons by appearing. If a card doesn't fit, the
  steps and the two boxes scroll under the line.
- At 900 pixels or narrower, a card floats over the stage. When it opens, by a tap, a link or "Show
  me", the page scrolls so that its owl is wholly in sight above it, even at 375 by 560 or 667 by 375.
  A card that doesn't fit scrolls. Turning the phone brings the owl back into sight too, and so does
  adding or removing a try. The page follows the hop after "Reload now".
- No perched or fallen owl covers any of an expiry date, or of a failed validation's cross.

## Where the brief was silent

- Certificates last 90 days. Time left is rounded down, and is in hours for the last two days.
- A server is a straggler while a failed copy or reload is holding it up, or if it's still behind two
  days after the renewal. It still counts as one while it's down.
- A card is about the latest certificate to be issued. A step that hasn't been tried is "Missed" from
  two days after that, but a reload isn't until the file has been on the disk for a day. A reload from
  before the file came doesn't count, though the card mentions it.
- A hop starts at the reload and lasts six hours of the season. The figures change at the reload, so
  an owl that has spread its wings already shows its new days. Stepping to an event stops once its
  motion is over.
- 1× is 18 hours a second. From a server's last day until it has landed, that drops to a third.
- The log scrolls back to its latest line at each new event, each pause or jump, each change to the
  tries, and when a card opens or closes. As the time changes, the page and the card stay where
  they've been scrolled to, except for the hop after "Reload now" on a phone.
- The six hours after "Reload now" don't count as playing, so they run through the start of any
  chapter, even "Your turn". They stop at the season's end, which can leave an owl in midair.
- A server that moves in the very minute of its expiry was never down, and counts as saved.
- A refused try doesn't pause the replay. A fix from before a failure doesn't prevent it.
- "Your tries" opens from the masthead, or on a phone from the card too, and pauses the replay. The
  keys still move the time while it's open. It closes when its last try is removed. A try that's still
  ahead shows no outcome, but its site counts as touched.
- A link's tries are put in the order of time if they aren't already. If its own minute is damaged
  and it has tries, it opens at the start with none, and says so.
- In a window narrower than 1024 pixels, a stage under 800 keeps today in the middle, and slides the
  ribbons past it.

## The code

It's all in site/src, with each file's tests and styles beside it. test/ has the scripts that
look at pixels, colors and scrollbars, and proofs/ is kept by `stet prove`.

| Files | What they hold |
|-|-|
| sites, replay, diagnosis, progress, playhead | The rules, and their claims |
| tries, causes, rerun, comparison | The list of tries, what comes of them, and what they've changed |
| history, weaving | What the events and the tries mean, for the claims to judge the code by |
| season, story | The invented events, and the narration |
| camera, layout, pace | Where things are, and how fast they go |
| calendar, checklist, journal, bookmark | Times, cards, the log and links, as text |
| player, selection, keyboard | The page's state |
| app, views/ | What's drawn |

The stage has room for four servers and one renewal in each site, and tests hold the season to that.

Of Stet's parts it uses the look, icons, dialog, toasts, tooltips, shortcuts and code_view, and
data_table for the comparison. The log and the list of tries don't use data_table, since each is a
feed in one fixed order and has no columns. It leaves out zoomable, since the stage lays itself out
for the window and a drag on its ruler moves the time.
