# Reviews

The first two reviews' bugs have been dealt with, and the owner has answered their questions: the app stays as it is. For the second review's bug 3, it was NOTES.md that changed.

## 2027-01-08, at c767893

I ran the built server, and used its pages in Chromium. I tried a stranger and each role, eight racing takes and moves, two managers editing one job or disabling each other, double clicks, a colleague's change while a question is open, drafts across a reload, odd text and addresses, far time zones, a kill during writes, a data file cut short, and a second server on the same data. In 60 generated shop states, the board's 499 waits and 89 "Other screens" menus matched a model written from NOTES.md. I didn't try real mail, backups, or a board left on overnight.

### Bugs

**1. After a move, the darkroom's "Mark exposed" makes the other job ready, with no warning.**

- Input: the only screen is number 1, 110 mesh. Dana has taken and coated it for Later, which is 14 days off. Rush is 7 days off, with one color on 110. Dana has the Darkroom page open, and goes to expose Later's artwork. Eli moves screen 1 to Rush. Dana comes back, and presses "Mark exposed" on screen 1.
- Right answer: the press is stopped, and Dana is told that the screen has changed. The Screens list and the screen's own page both do that, after the same steps. A job is only ready when its screen carries that color's design, and this one carries Later's.
- What it did: the row now read "For Rush", but had the same screen and the same button in the same place. Dana got no notice, and the page still said to take a screen "so that nobody else can". The first press was saved. The printer's board had Rush under "Can start now", and it could be marked as printed.

**2. The only stencil of an open job's design is listed for washing, if that color has taken a blank screen.**

- Input: screens 1 and 2 are 110 mesh. Print Tees with screen 1, with no repeat expected. Order two repeats, for tomorrow and the day after, and take the screens that they're offered, which are 1 and 2. Print the first repeat. Enter Caps, 10 days off, with one color on 110.
- Right answer: screen 1 isn't suggested for washing. NOTES.md says that "a design that an open job needs isn't suggested for washing", and the second repeat still needs it, since its screen 2 is clean. Screen 1 would make that job ready and leave 2 for Caps, with no washout.
- What it did: the wash list had screen 1, for Caps, while the repeat said "To coat". Neither the repeat's page nor the screen's said that the stencil would do for it. With one repeat that took the blank screen by choice, it was the same, and "Mark clean" asked nothing. The cost is one stencil made again. If the rule is only meant for colors that haven't taken a screen, it's NOTES.md that's wrong.

### For the owner to decide

The first three are limits that README.md or NOTES.md names. I saw each happen.

- **Should a removed manager's new managers stay?** Bo invites a second address of his own as a manager, and accepts. After Bo is disabled, that account can disable the manager who removed him. A waiting invitee whom Bo promoted also joins as a manager, if someone else sent the invitation.
- **Should the board say when a job is waiting on a short one?** Giver needs a 230 mesh screen, and the shop has none, so it can't print. Waiter counts on Giver's 110 screen, and its card says "Screens due back", with a day. Only Waiter's own page warns that Giver is short.
- **Should a repeat be offered a blank screen when its stencil is coming back?** One repeat of Club has the held stencil, and prints in 3 days. A second, in 10 days, is offered the only clean screen, and will hold it too. Caps, in 14 days, is then "Short of screens", though the two screens would do for all three jobs.
- **Is the darkroom fast enough at the limits?** With 9,999 screens and 300 twelve-color jobs, its page took about 10 seconds to open, and 7 to show a Take. With 600 screens and 100 four-color jobs, both took under a second.

Renaming a ready job and its ink leaves it ready, and a worker who takes the name "Manager" passes as one in a screen's history. I saw both, but the owner has already accepted them.

## 2027-01-08, second review, at 76e5a08

I looked where the review above didn't, with the built server and Chromium. The code hasn't changed since, so its bugs and questions are still open.

I tried mail through a local relay that accepts, defers or refuses it, a kill while mail is waiting, odd addresses, restarts with other ADMIN_EMAIL settings, a write that has no room, and an upgrade from the first release (f602456) with a page open. On the pages, I tried an outage, a board whose clock moves on three days, people who are demoted or disabled while looking, stored drafts that clash with a colleague's edit, drafts in two tabs, odd numbers in the job form, and odd paging in Jobs. Those all held, apart from the refused mail below. I didn't try a relay with TLS or a login. I couldn't try backups, since this toolchain lacks the part that `stet deploy docker` needs.

### Bugs

**1. When the wash list swaps one screen for another, "Mark clean" is saved for the wrong one, with no warning.**

- Input: screens 1 and 2 are 110 mesh. Print Club with 1 and then Tees with 2, with no repeat expected. Enter Caps, 5 days off, with one color on 110. The wash list has screen 1, and Dana goes to wash it, leaving the Darkroom page or the board open. A manager orders a repeat of Club, 10 days off. Dana comes back, and presses "Mark clean" where it was.
- Right answer: the press is stopped once, and Dana is told that the list has changed. The Take button on the same page does that when its screen is swapped. A job is only ready when its screen carries the design, and Dana has just washed Club's out.
- What it did: the row had the same words, and the same button in the same place. Only its number and its little drawing were now screen 2's. Dana got no notice, and the first press marked screen 2 clean. Tees's page then said "No screen has this design now", which can't be undone, and screen 2 was lined up for Caps unwashed. Screen 1 was offered to the repeat as having its design, and one Take put that job under "Can start now".
- This is like bug 1 above, but nothing is moved, and the screen that's marked hasn't changed.

**2. A good stencil is listed for washing ahead of one that no job can ever use.**

- Input: screens 1 and 2 are 110 mesh. Print Club with screen 1, with no repeat expected. Enter Tees with one color on 110, and expose screen 2 for it. Tees then gets new artwork, so remove its color and add another on 110, as the form says to.
- Right answer: the wash list has screen 2. NOTES.md says that "ones with no usable design go first". Screen 2's color is gone from the only job that had it, and adding it again makes a new design. Club can still be repeated with screen 1.
- What it did: the wash list had screen 1, for Tees, and left screen 2 in the rack. A repeat of Club would then need a new stencil.

**3. A worker can't overrule the offer of a stencil.**

- Input: the only screen is number 1. Print Club with it, expecting a repeat. Order two repeats for the same day, #1002 and #1003. The shop wants to run #1003 first.
- Right answer: a worker can take screen 1 for #1003. NOTES.md says that a worker may overrule an offer "by taking any free screen that suits the color", and screen 1 is free and has the design.
- What it did: #1003's page, the screen's page and the darkroom had no way to take it for #1003. With clean screens added, #1003 was offered only those. The server accepted the same take as a direct request. On the pages, a manager has to change a date first. If the rule is only meant for blank screens, it's NOTES.md that's wrong.

**4. The board doesn't count a held screen that's kept for a repeat.**

- Input: the only screen is number 1, 110 mesh. Print Club with it, expecting a repeat. Enter Caps, 3 days off, with one color on 110. The wash list says "Still 1 short", and "1 finished screen is held for a repeat order." Now order the repeat, 20 days off.
- Right answer: it says that 1 screen is kept, or still that 1 is held. NOTES.md says that while a mesh is short, "the board says how many are kept" for jobs that need their designs, and that rule covers held ones too.
- What it did: it said "Still 1 short, starting with Caps on Jan 11. There's nothing more to wash out." So nothing tells the manager that a hold is why Caps is short.

### For the owner to decide

- **Should a manager be told when an invitation can't be delivered?** The relay refused an address for good. The page said "Their invitation is on its way", and People listed them as "Invited", like anyone else.
- **Should "Enable" ask first?** Two managers go to disable Dana. One has her menu open when the other does it, so "Disable" turns into "Enable" in the same place. Pressing it enabled her again, with no question.

After the upgrade, a disabled manager's old invitation still let its invitee join as a manager. README.md names that limit, and the owner has already accepted it.
