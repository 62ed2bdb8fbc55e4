# Reviews

## 2027-01-08, at 89e5fed

One small bug, in how a card opens on a phone. No wrong figure, mark or outcome was found.

### What was tried

All of it was on the released site, in Chromium. No other browser, real phone or screen reader was tried.

- 1,820 links with up to 20 tries, most of them at or near an event or an expiry, against a separate
  model of the rules. Every owl, lane and total agreed, and so did the open card's marks and last try.
- The rules for what stays in sight at those links, in 14 windows from 320 by 568 to 1920 by 1080, and
  200 hops on phones. From 1024 by 720 up, no "Copy now" or "Fix the cause" moved those buttons.
- 25 random sessions of tries, removals and keys, each of which ended up looking as its link does.
- Damaged and overlong links, Back and Forward, a site in a subfolder, the 21st try, double clicks,
  the keys in the list and on the slider, and a whole season played with 20 tries.

### Bugs

**1. A card opens scrolled to wherever the last server's card was, which hides whose it is.**

- Input: at 667 by 375, open #50000/cdn-2 and press "Reload now". "Your last try" is below the fold,
  so scroll the card to its foot. Then tap cdn-4.
- Right answer: cdn-4's card from its top, as it is when no card was open. SPEC.md has her tap an owl
  to see which step it missed. README.md keeps a card's scroll only "as the time changes".
- What it did: the card is still scrolled 65 pixels. Its name, "24 days left", "Straggling" and Close
  are out of sight, and the row "Copy the new file, Missed" is cut in half. Opening #69500/shop-3 in
  that tab also hides shop-3's name and "Expired", though the same link shows them in a new tab.
  Scrolling the card back up recovers it.

### For the owner to decide

1. **"Your last try" can tell of an older press than the one just made.** This is README.md's open
   question, and the ticket says that the line stays until her next try. It can mislead in the main
   lesson. At #80640/cdn-4, press "Reload now", "Copy now" and "Reload now", as in the ticket's case 3.
   Press "Previous event" twice, and then "Copy now" and "Reload now" to show the right way. The line
   says "cdn-4 reloaded and moved" for the hop's third of a second, and then rests on "Mon Apr 26,
   06:00: cdn-4 reloaded, with nothing new." The room is told that the reload which saved it did nothing.
2. **A rescue at the season's end never hops.** "Next event" from "Your turn" goes to the end, as does
   playing on, so it's a likely place to try. At #87840/cdn-4, press "Copy now" and "Reload now". The
   card says "reloaded and moved" and "58 days left", but the owl stays at the end of the expired ribbon
   with its wings out, and time can go no further. README.md allows this as "in midair".
3. **A card can seem to deny her copy.** At #41000/cdn-4, press "Copy now", which is before the issue,
   and go forward four days. The card has "File copied to cdn-4." just above "No copy was ever
   attempted." Each follows its rule, but nothing says that the old file was the one copied.
4. **Tries are easily lost, with no warning or undo.** The address doesn't follow them, so reloading
   the page drops them, as does Back or Forward to a link. A double click on a try's bin removes that
   try and the next. Only a link that she copied beforehand brings them back.
5. **At 667 by 375, a press can still seem to do nothing.** At #50000/cdn-2, the line for "Reload now"
   comes wholly below the card's fold. The ticket allows scrolling to it on a phone.
