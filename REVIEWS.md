# Reviews

## January 9, 2027, at d09d0a1

Four bugs. None of them loses a check mark or misjudges a week.

I drove the built page in Chromium, by mouse, keys and touch. These all went as they should:

- 210 random steps (check marks, goals, plans, clearing, Resume and Back on…, across a new year and a leap day), with the card and the figures compared with a separate model after each.
- Double clicks and taps, keys while a dialog is open, dates that are half typed or impossible, odd names, five languages and a change of time zone.
- Backups that are cut short, doubled, nested or far out of date. Storage that's full, blocked or damaged, and a killed browser.
- Twelve ten-year trees. A check mark takes 0.4 s, a replay takes 33 s, and the piles add up.

### Bugs, worst first

Unless it says otherwise, today is Thursday, March 18, 2027.

1. **Once the browser's graphics have restarted, the orchard is blank, and then has no blossoms.** A graphics driver that resets can do this to a page that's left open.
   - Input: plant Run and press Today. Restart Chromium's GPU process, with the DevTools command `Browser.crashGpuProcess`. Wait 15 seconds, and then press Done and Today.
   - Right: the tree is shown again, with its blossom. Each check mark makes exactly one (SPEC.md).
   - Seen: the picture and the legend's emblems go blank, and stay so. The presses bring back the land and the tree, but with no blossom, while the card says "1 of 3 this week". Four trees with hundreds of check marks came back with their frost and peaches and no blossom at all. Nothing says that anything's wrong. A reload puts it right.
2. **The page doesn't fit a touch phone that's 320 pixels wide.**
   - Input: open it at 320 by 568 as a mobile device, with touch on, so that `(pointer: coarse)` matches. The sample will do.
   - Right: nothing runs off the screen. The tickets for Back on… and Plan rest both ask for that width.
   - Seen: the page is 336 pixels wide, and scrolls sideways. The right edges of the picture, the ⋯ button, Shake, Plan rest and every card are cut off. The Back on… form is off center, but can be used. It fits at 360, and at 320 without touch, which is what the tests try.
3. **Two Undos can leave the trees in another order, for good.**
   - Input: with Run, Stretch and Read, dig up Run and then Stretch. Press Run's Undo, and then Stretch's.
   - Right: Run, Stretch, Read. README.md says that Undo brings a tree back "at its old place", and that trees "stay in the order that they were planted".
   - Seen: Stretch, Run, Read. The key 1, which checked Run, now checks Stretch, and the page has no control for reordering. Undoing Stretch first gives the right order.
4. **Back on…, in a tab that was asleep, ends a new rest that it wasn't opened for.**
   - Input: Run rests from March 17 with no end. In tab A, open Back on… and enter March 24. Then leave A for another page, or freeze it as a phone does a background tab (`Page.setWebLifecycleState`). In tab B, press Resume, and plan rest from March 15 with no end. Return to A, by Back if you left it, and press Save.
   - Right: nothing changes, and the form says why, "even if a new rest has been planned since" (README.md, and TICKET.md's "Nor does sending it once another tab has resumed").
   - Seen: "Run's first day back is Mar 24, 2027.", and the new rest has ended in both tabs. If A stays awake, it refuses as it should.

### For the owner to decide

README.md gives each of these as a rule or a limit. I tried them, and each could hurt someone.

- **Should Back on… reach into a week that's over?** Run rests from March 1, and is checked on March 12, 13 and 14. On Monday, March 15, giving March 12 is refused, so those days stay rest for good. So is March 15, 2026, though the ticket says that a day on or before the start cancels the rest. That keeps rule 7. Allowing it could bring frost to a finished week.
- **Should rest that an old tab drops be recoverable?** Plan rest for March 1 to 14 while a tab still runs the version before rest days (cceddd9). On March 15, one check mark in that tab turns both weeks from "Planned rest, so no frost" to frost. Neither tab says so, and rest can't be planned again for weeks that are over. The earlier save is still in storage, as "orchard.replaced", but the page doesn't offer it.
- **Should the page say when the first version has saved since?** Once this version has saved, a check mark that's made in a tab of the first one (d9c8575) shows there, but never reaches this version, and nothing says so.
- **Should a second rest with no end be refused?** While Run rests from March 10, planning rest from June 1 with no end says "Rest is planned for 1 habit.", but keeps nothing of it, since the earlier start stands. After Resume on March 15, June has no rest.

## January 9, 2027, at 000d75c

A second look at the same code, where the review above didn't go. Three small bugs, none of which loses data or misjudges a week. They're numbered on from its four, which I didn't try again.

I drove the built page in Chromium. These all went as they should:

- 2,700 random clicks, keys, resizes and jumps of the date, in two tabs, mixed with replays and shakes. Nothing panicked, and at each spot check the piles and the Blossoms figure agreed with the trees.
- Closing or reloading straight after a check mark, checking in a tab that has just woken, and killing the browser after its clock was put back.
- Eight Undos waiting at once. The same backup chosen twice, with a byte order mark and CRLF. Opening the page by other addresses, such as /index.html.
- Digits from a keypad, with Shift as on AZERTY, and from the slider. Escape in a dialog, a menu and a tooltip. Dark mode.
- Signs for up to eight habits, and tags on 14 trees up to ten years old, on phones and desktops. None ran off the picture or hid another.

### Bugs, worst first

Unless it says otherwise, today is Thursday, March 18, 2027.

5. **In a short window, a form that's sent by Enter is refused with no visible reason.**
   - Input: with Run, Stretch and Read, use a phone on its side (844 by 390), or a 1366 by 768 window at 200% zoom. Open Plan rest, set First day to March 25, and press Enter in that field.
   - Right: "The last day is before the first." can be seen. README.md says that Plan rest refuses a plan "and says why".
   - Seen: the form stays open, with no reason in view. On the phone the reason is 77 pixels below the dialog's bottom edge, and shows only if you scroll. Plant a habit does the same with a name that's taken. Back on… is short enough to show its reason.
6. **A click on a young tree's bare limb counts as a click on the sky.**
   - Input: on Thursday, February 25, 2027, plant Run, so that its first limb has just one twig. At 1280 by 800, click the wood halfway between the top of the trunk and that twig. Then open Run by its name, and click there again.
   - Right: the first click opens the tree ("Open a tree by clicking it", README.md), and the second leaves it open.
   - Seen: the first does nothing, and the second closes the tree's page. It happened in four plantings of four, along 60 to 85 pixels of the limb, and on such a tree three weeks later too.
7. **In a high-contrast theme, today's date can't be read.**
   - Input: turn on `forced-colors: active`, as a Windows contrast theme does. Look at a habit that isn't checked today, in the list and in its calendar.
   - Right: "Thu" and "18" can be read, as the other days can.
   - Seen: they're white on cream (#ffffff on #f4ece4), or in the dark theme black on dark gray, so today is a nearly blank circle.

### For the owner to decide

- **Should pointing at a snowflake tell that frost's story?** Where a snowflake lies over another twig, you get that twig's week. In the sample at 1280 by 800, three of the five snowflakes say "Goal met", such as the only one on Read before bed.
- **Should Change say when its tree has gone?** Enter a new name and goal for Run, dig Run up in another tab, and press Save. The form closes as if it had saved, and after Undo, Run has neither. Back on… says so in the same case.
- **Should the page explain a date that has gone back?** README.md says that it trusts the clock. Plant a habit and check it on Monday, March 22 in Tokyo, and then open the page in Los Angeles, where it's Sunday. That tree and Monday's blossoms are gone from the picture, its Today is disabled, and nothing says why. The check marks are still saved.
- **Should Limits mention the moment after a crash?** When a killed browser reopens, the page briefly shows an earlier save. A check mark that's made then appears, and is silently dropped when the later save comes back. That moment lasted about 0.1 s here, so it took a script. The race between two tabs that Limits does give is narrower: at the same instant a check mark was lost in eight tries of eight, and 5 ms apart in none.
