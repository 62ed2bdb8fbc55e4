# Reviews

## 2027-01-08, at 89e5fed

One small bug, in how a card opens on a phone. No wrong figure, mark or outcome was found.

### What was tried

All of it was on the released site, in Chromium. No other browser, real phone or screen reader was tried.

- 1,820 links with up to 20 tries, most of them at or near an event or an expiry, against a separate
  model of the rules. Every owl, lane and total agreed, and so did the open card's marks and last try.
- The rules for what stays in sight at those links, in 14 windows from 320 by 568 to 1920 by 1080, and
  200 hops on phones. From 1024 by 720 up, no "Copy now" or "Fix the cause" moved those buttons.
- 25 random sessions of tries, removals and keys, each of which ended up looking as its link does.
- Damaged and overlong links, Back and Forward, a site in a subfolder, the 21st try, double clicks,
  the keys in the list and on the slider, and a whole season played with 20 tries.

### Bugs

**1. A card opens scrolled to wherever the last server's card was, which hides whose it is.**

- Input: at 667 by 375, open #50000/cdn-2 and press "Reload now". "Your last try" is below the fold,
  so scroll the card to its foot. Then tap cdn-4.
- Right answer: cdn-4's card from its top, as it is when no card was open. SPEC.md has her tap an owl
  to see which step it missed. README.md keeps a card's scroll only "as the time changes".
- What it did: the card is still scrolled 65 pixels. Its name, "24 days left", "Straggling" and Close
  are out of sight, and the row "Copy the new file, Missed" is cut in half. Opening #69500/shop-3 in
  that tab also hides shop-3's name and "Expired", though the same link shows them in a new tab.
  Scrolling the card back up recovers it.

### For the owner to decide

1. **"Your last try" can tell of an older press than the one just made.** This is README.md's open
   question, and the ticket says that the line stays until her next try. It can mislead in the main
   lesson. At #80640/cdn-4, press "Reload now", "Copy now" and "Reload now", as in the ticket's case 3.
   Press "Previous event" twice, and then "Copy now" and "Reload now" to show the right way. The line
   says "cdn-4 reloaded and moved" for the hop's third of a second, and then rests on "Mon Apr 26,
   06:00: cdn-4 reloaded, with nothing new." The room is told that the reload which saved it did nothing.
2. **A rescue at the season's end never hops.** "Next event" from "Your turn" goes to the end, as does
   playing on, so it's a likely place to try. At #87840/cdn-4, press "Copy now" and "Reload now". The
   card says "reloaded and moved" and "58 days left", but the owl stays at the end of the expired ribbon
   with its wings out, and time can go no further. README.md allows this as "in midair".
3. **A card can seem to deny her copy.** At #41000/cdn-4, press "Copy now", which is before the issue,
   and go forward four days. The card has "File copied to cdn-4." just above "No copy was ever
   attempted." Each follows its rule, but nothing says that the old file was the one copied.
4. **Tries are easily lost, with no warning or undo.** The address doesn't follow them, so reloading
   the page drops them, as does Back or Forward to a link. A double click on a try's bin removes that
   try and the next. Only a link that she copied beforehand brings them back.
5. **At 667 by 375, a press can still seem to do nothing.** At #50000/cdn-2, the line for "Reload now"
   comes wholly below the card's fold. The ticket allows scrolling to it on a phone.

## 2027-01-08, second review, at 0044330

Two bugs, both on phones. No wrong figure, line of the log or outcome was found. The first review's
bug and points still stand, since the code hasn't changed.

### What was tried

All of it was on the released site, in Chromium, with its own mouse, touch and key input. Phones and
high contrast were emulated, and no other browser or screen reader was tried.

- 600 links with 1 to 20 tries, against a separate model of what the first review didn't compare: the
  log's lines, order and red, the outcomes and the comparison in "Your tries", each old ribbon's time to
  spare or outage, the last chapter, "In the original season", and both steps by event. All agreed.
- Windows that no rule covers (901 to 1023 wide, or under 720 high), touch screens, turning a phone,
  dark mode and high contrast. On a touch screen of 1024 by 768 the page scrolls by 3 pixels, which
  hides nothing.
- Dragging the flag, the ruler and the slider, tapping owls all season, and the keys from the slider,
  the switch, the log and a toast. "Reload now" didn't move its button from 1024 by 720 up.
- Each chapter's words against the season, pausing at each one, a whole play at 1× (99 seconds), and
  20 tries on a processor slowed six times (23 frames a second).
- Copying a link with the clipboard allowed, missing and refused, links with a query or with escapes,
  and a link opened under the Guide.

### Bugs

**1. On a large phone on its side, a card opens off the screen.**

- Input: on a touch screen of 932 by 430, open #80640 ("Your turn") and press "Show me". Tapping cdn-4,
  opening #80640/cdn-4, or turning the phone with that card open does the same.
- Right answer: the card in sight with its owl, as it is at 900 by 430 and at 1024 by 430. SPEC.md has
  her tap an owl to see which step it missed. README.md's rules for what stays in sight skip these
  widths, but its tickets ask that everything works on a phone.
- What it did: the card's top is 271 pixels above the window. Its name, "3 days left", advice, buttons
  and "Copy the new file, Missed" are all out of sight, and only "Reload with it, Not yet" and the two
  boxes show. At 932 by 340, only its bottom edge does. Scrolling up finds the card but loses the owl:
  with the buttons in sight, the hop after "Reload now" happens behind the controls.
- It's the same at 901 by 430, 915 by 412 and 1023 by 430. At #50000, tapping shop-3 hides its name and
  buttons too, and web-1's card opens behind the controls. At 960 by 540 with a mouse, which is a full
  HD screen zoomed to 200%, cdn-4's name, days and buttons are hidden.

**2. On a narrow phone, the message for a link that wasn't copied is cut off, and can't be closed.**

- Input: on a touch screen of 320 by 600, with the site's clipboard permission denied, open
  #69500//30000.reload.shop-3 and press "Link to this moment". The site's address had 23 characters.
- Right answer: the whole link can be read, and the message can be closed. It's then the only place
  that has her tries as a link.
- What it did: the link runs off the right of the screen, and the message's × is wholly off it, at 353
  to 379 pixels. The message doesn't time out or swipe away, so it stays over the stage. Part of the ×
  is off the screen at 360, 375 and 390 wide too. It fits with #69500/shop-3, which has no tries.

### For the owner to decide

1. **In high contrast, there are no ribbons and no line for today.** With forced colors on, as in
   Windows' contrast themes, #69500/shop-3 has owls and dates on a blank stage, in light or dark. The
   words and the card are right, but the picture that SPEC.md describes is gone.
2. **A small laptop hides the cdn lane.** At 1366 by 625, about what a browser leaves of a 768-pixel
   screen, #69500/shop-3 has that lane behind the controls, and cdn-4 wholly out of sight until she
   scrolls. That's the owl that "Your turn" asks about. README.md promises nothing under 720 high.
3. **The released page is blank if it's opened as a file.** Opening site/dist/index.html from the disk
   shows nothing, and no message. README.md says that it "works in any folder" and "has no server",
   which could be read as allowing that. It works in any folder of a web host.
