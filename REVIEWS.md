# Reviews

## 2027-01-08, of commit 01b1081

One small bug, and no wrong figure that README.md doesn't already allow.

**Tried,** in Chromium:

- 24 random plans, opened as files and given counts through the form, some of them multiplied. Their shares, and 97 teams' rows in the CSV, matched a separate model in exact fractions with its own Erlang C. Some teams were trapped or too large.
- 45 totals in a row at Main number, counts that round to 0%, and the busiest-period notice from 17 to 19 people.
- An 80-step chain with 100,000,000 callers, where each team sends 99.9% back.
- Odd text in the number fields and in a team's name, eight files that break a rule, the same file twice, a full store, two tabs, shortcuts inside a form, and 300 random steps.

### Bugs

**1. A click on "Keep" or "Put back" is lost straight after a number is typed.**

- Input: a fresh Harbor Broadband, at 1440 by 900. At Billing, enter 9 for "Minutes a call". Center Sales, type 9 for its minutes without pressing Enter, and click the middle of "Keep".
- Right answer: both numbers are kept, and the what-if ends. README.md says that a number is saved when you leave its field, and the same click works after Enter.
- What it did: it saved the 9, the button moved up 18 pixels during the click, and nothing was kept. The what-if still lists both changes. "Put back" is missed in the same way. No number is lost, and a second click on "Put back" worked.
- Likewise at 390 by 800, in a fresh plan: type 9 for Billing's minutes, scroll until "Enter counts…" is at the foot of the screen, and tap it. The what-if appears over the button, and no form opens.

### For the owner to decide

README.md allows each of these, but they could hurt a user. The worst is first.

1. **Entering a report from the top down leaves a line with the wrong calls, and the page doesn't say so.** Enter 13000 at Main number, and then 1300, 300, 100, 600 and 100 at Billing. Main number now has 13,525 calls, and all teams 2,142.4 h. The same counts in the other order give 13,000 and 2,067.1 h. Only README.md says to enter a line last. Should the form say so too, or the line keep its total?
2. **A small count can become 0% with no warning.** A line sends 100,000 callers to a menu, whose counts are 99960 to an ending and 40 to a team that takes 30 minutes. Those 40 calls are 20 hours, but the team shows 0.0 h and "Needs 0.0". If they lead into a trap, its alert says "No caller reaches it yet." Should the form say when a route that had calls gets no share?
3. **Changing a route during a what-if changes the baseline.** Enter 9 minutes at Billing, tick "This is an overflow" on its route to Resolved, and press "Put back". Billing has 58.1 h, and not the 348.6 h that it began with. Undo is the way back. Removing a route is refused during a what-if, to protect the baseline. Should this be?
4. **An unchanged file can push out the plan that was set aside.** Edit Harbor Broadband, open a colleague's file twice, and reload. The colleague's plan is now both open and set aside, and the edited one is gone. The dialog does say that it will take the other's place. Should a file that hasn't been changed count as edited?
5. **A line's calls can miss the total that was entered.** 13042 at Main number gives "13,041 calls in all", though the ticket says that the line has that total. It was the only miss from 13,000 to 13,044. README.md allows up to 1% on a line where most calls come back, and the page doesn't mention a miss. Is that near enough?

## 2027-01-08, second review, of commit 13b709d

Two small bugs, no lost plan, and no figure that was worked out wrongly. This review looked where the first one didn't, and the code is the same.

**Tried,** in Chromium, with mouse, touch and key events:

- 445 random edits on the page, including adding, rerouting and removing steps and routes, often with a trap or a what-if open. After each, the hours, calls, what-if shifts, origins and a trail matched a separate model. Undo and Redo gave back exactly the saved plan, 214 times.
- Saves and files from two earlier builds (992cd33 and 38f8b86), which opened with the same hours and what-if. Five odd titles, downloaded and opened again.
- Numbers typed in English, German, French and Arabic browsers, and steps with Hebrew and Arabic names.
- A typed number followed straight away by a pin, Undo, a search or a download. Ctrl+Z in a field and on a slider. Removing a period beside one that isn't valid.
- A plan of one step. Sorting, paging and the CSV with 77 teams. An 80-step plan with over 6,000 routes and 24 periods, where nothing took two seconds.
- A step removed in another tab, and screens from 320 pixels wide.

### Bugs

**1. Typing a share and then clicking its pin leaves it unpinned, so the typed share moves.**

- Input: a fresh Harbor Broadband. At Billing, type 20 for Complaints without pressing Enter, and click that row's pin, which shows as off. Then enter 60 for Resolved.
- Right answer: Complaints is pinned, the shares are 60.0, 20.0, 4.0, 10.0 and 6.0, and Complaints has 230.2 h. README.md says that setting a share pins it, and the click asked for a pin too. The same steps without the click give that answer.
- What it did: it saved the 20 and left the pin off. The shares then became 60.0, 19.1, 4.9, 10.0 and 6.0, and Complaints had 221.7 h. A tap at 390 by 800 leaves the pin off too.

**2. The what-if shows a change backward after a Hebrew or Arabic name.**

- Input: a fresh Harbor Broadband. Rename Billing to חיובים, and enter 12 for its minutes. At Sales, enter 30 for the share to it.
- Right answer: the list of changes shows "8 → 12" and "10% → 30%", as it does under the name Billing. The arrow should point from the old number to the new one.
- What it did: the screen shows "12 → 8" and "30% → 10%", so both rises read as cuts. The second is on the same line as "Resolved 78% → 58%", which is the right way round. The minutes are reversed with the name الفواتير too. The hours are right. It takes a screenshot to see this, since the page's text is in the right order.

### For the owner to decide

The worst is first.

1. **Correcting a mistyped share, even by Ctrl+Z, can leave the others far from where they were.** At Billing, enter 85 for Complaints, and then its old 8. The shares are 38.5, 8.0, 38.5, 9.4 and 5.6, and not 70.0, 8.0, 6.0, 10.0 and 6.0, which is a what-if of +220.1 h. README.md allows that, since routes that are all at 0% take equal parts. But pressing Ctrl+Z straight after the 85, and then Tab, ends the same way. The help lists that key as Undo, and in a field it only brings back the text "8.0", which is then saved as a new share. The toolbar's Undo, pressed twice, does restore them all. Should Ctrl+Z undo the change once a number has been entered?
2. **Removing a step in one tab can center a different team in another.** Center Sales in one tab, and remove Account menu in a second. The first now shows Moving home and its fields, with no notice, so a number meant for Sales could go there. Should it stay on Sales?
3. **On a touch screen 320 pixels wide, "Add a step" is mostly off the edge,** and the page scrolls sideways by 32 pixels. It fits at 360. Does that size matter?
