# Reviews

## 2027-01-08, of commit 01b1081

One small bug, and no wrong figure that README.md doesn't already allow.

**Tried,** in Chromium:

- 24 random plans, opened as files and given counts through the form, some of them multiplied. Their shares, and 97 teams' rows in the CSV, matched a separate model in exact fractions with its own Erlang C. Some teams were trapped or too large.
- 45 totals in a row at Main number, counts that round to 0%, and the busiest-period notice from 17 to 19 people.
- An 80-step chain with 100,000,000 callers, where each team sends 99.9% back.
- Odd text in the number fields and in a team's name, eight files that break a rule, the same file twice, a full store, two tabs, shortcuts inside a form, and 300 random steps.

### Bugs

**1. A click on "Keep" or "Put back" is lost straight after a number is typed.**

- Input: a fresh Harbor Broadband, at 1440 by 900. At Billing, enter 9 for "Minutes a call". Center Sales, type 9 for its minutes without pressing Enter, and click the middle of "Keep".
- Right answer: both numbers are kept, and the what-if ends. README.md says that a number is saved when you leave its field, and the same click works after Enter.
- What it did: it saved the 9, the button moved up 18 pixels during the click, and nothing was kept. The what-if still lists both changes. "Put back" is missed in the same way. No number is lost, and a second click on "Put back" worked.
- Likewise at 390 by 800, in a fresh plan: type 9 for Billing's minutes, scroll until "Enter counts…" is at the foot of the screen, and tap it. The what-if appears over the button, and no form opens.

### For the owner to decide

README.md allows each of these, but they could hurt a user. The worst is first.

1. **Entering a report from the top down leaves a line with the wrong calls, and the page doesn't say so.** Enter 13000 at Main number, and then 1300, 300, 100, 600 and 100 at Billing. Main number now has 13,525 calls, and all teams 2,142.4 h. The same counts in the other order give 13,000 and 2,067.1 h. Only README.md says to enter a line last. Should the form say so too, or the line keep its total?
2. **A small count can become 0% with no warning.** A line sends 100,000 callers to a menu, whose counts are 99960 to an ending and 40 to a team that takes 30 minutes. Those 40 calls are 20 hours, but the team shows 0.0 h and "Needs 0.0". If they lead into a trap, its alert says "No caller reaches it yet." Should the form say when a route that had calls gets no share?
3. **Changing a route during a what-if changes the baseline.** Enter 9 minutes at Billing, tick "This is an overflow" on its route to Resolved, and press "Put back". Billing has 58.1 h, and not the 348.6 h that it began with. Undo is the way back. Removing a route is refused during a what-if, to protect the baseline. Should this be?
4. **An unchanged file can push out the plan that was set aside.** Edit Harbor Broadband, open a colleague's file twice, and reload. The colleague's plan is now both open and set aside, and the edited one is gone. The dialog does say that it will take the other's place. Should a file that hasn't been changed count as edited?
5. **A line's calls can miss the total that was entered.** 13042 at Main number gives "13,041 calls in all", though the ticket says that the line has that total. It was the only miss from 13,000 to 13,044. README.md allows up to 1% on a line where most calls come back, and the page doesn't mention a miss. Is that near enough?
