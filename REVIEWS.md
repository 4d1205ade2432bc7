# Reviews

## January 9, 2027, at d09d0a1

Four bugs. None of them loses a check mark or misjudges a week.

I drove the built page in Chromium, by mouse, keys and touch. These all went as they should:

- 210 random steps (check marks, goals, plans, clearing, Resume and Back on…, across a new year and a leap day), with the card and the figures compared with a separate model after each.
- Double clicks and taps, keys while a dialog is open, dates that are half typed or impossible, odd names, five languages and a change of time zone.
- Backups that are cut short, doubled, nested or far out of date. Storage that's full, blocked or damaged, and a killed browser.
- Twelve ten-year trees. A check mark takes 0.4 s, a replay takes 33 s, and the piles add up.

### Bugs, worst first

Unless it says otherwise, today is Thursday, March 18, 2027.

1. **Once the browser's graphics have restarted, the orchard is blank, and then has no blossoms.** A graphics driver that resets can do this to a page that's left open.
   - Input: plant Run and press Today. Restart Chromium's GPU process, with the DevTools command `Browser.crashGpuProcess`. Wait 15 seconds, and then press Done and Today.
   - Right: the tree is shown again, with its blossom. Each check mark makes exactly one (SPEC.md).
   - Seen: the picture and the legend's emblems go blank, and stay so. The presses bring back the land and the tree, but with no blossom, while the card says "1 of 3 this week". Four trees with hundreds of check marks came back with their frost and peaches and no blossom at all. Nothing says that anything's wrong. A reload puts it right.
2. **The page doesn't fit a touch phone that's 320 pixels wide.**
   - Input: open it at 320 by 568 as a mobile device, with touch on, so that `(pointer: coarse)` matches. The sample will do.
   - Right: nothing runs off the screen. The tickets for Back on… and Plan rest both ask for that width.
   - Seen: the page is 336 pixels wide, and scrolls sideways. The right edges of the picture, the ⋯ button, Shake, Plan rest and every card are cut off. The Back on… form is off center, but can be used. It fits at 360, and at 320 without touch, which is what the tests try.
3. **Two Undos can leave the trees in another order, for good.**
   - Input: with Run, Stretch and Read, dig up Run and then Stretch. Press Run's Undo, and then Stretch's.
   - Right: Run, Stretch, Read. README.md says that Undo brings a tree back "at its old place", and that trees "stay in the order that they were planted".
   - Seen: Stretch, Run, Read. The key 1, which checked Run, now checks Stretch, and the page has no control for reordering. Undoing Stretch first gives the right order.
4. **Back on…, in a tab that was asleep, ends a new rest that it wasn't opened for.**
   - Input: Run rests from March 17 with no end. In tab A, open Back on… and enter March 24. Then leave A for another page, or freeze it as a phone does a background tab (`Page.setWebLifecycleState`). In tab B, press Resume, and plan rest from March 15 with no end. Return to A, by Back if you left it, and press Save.
   - Right: nothing changes, and the form says why, "even if a new rest has been planned since" (README.md, and TICKET.md's "Nor does sending it once another tab has resumed").
   - Seen: "Run's first day back is Mar 24, 2027.", and the new rest has ended in both tabs. If A stays awake, it refuses as it should.

### For the owner to decide

README.md gives each of these as a rule or a limit. I tried them, and each could hurt someone.

- **Should Back on… reach into a week that's over?** Run rests from March 1, and is checked on March 12, 13 and 14. On Monday, March 15, giving March 12 is refused, so those days stay rest for good. So is March 15, 2026, though the ticket says that a day on or before the start cancels the rest. That keeps rule 7. Allowing it could bring frost to a finished week.
- **Should rest that an old tab drops be recoverable?** Plan rest for March 1 to 14 while a tab still runs the version before rest days (cceddd9). On March 15, one check mark in that tab turns both weeks from "Planned rest, so no frost" to frost. Neither tab says so, and rest can't be planned again for weeks that are over. The earlier save is still in storage, as "orchard.replaced", but the page doesn't offer it.
- **Should the page say when the first version has saved since?** Once this version has saved, a check mark that's made in a tab of the first one (d9c8575) shows there, but never reaches this version, and nothing says so.
- **Should a second rest with no end be refused?** While Run rests from March 10, planning rest from June 1 with no end says "Rest is planned for 1 habit.", but keeps nothing of it, since the earlier start stands. After Resume on March 15, June has no rest.
