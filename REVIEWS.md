# Reviews

## 2027-01-08, at c767893

I ran the built server, and used its pages in Chromium. I tried a stranger and each role, eight racing takes and moves, two managers editing one job or disabling each other, double clicks, a colleague's change while a question is open, drafts across a reload, odd text and addresses, far time zones, a kill during writes, a data file cut short, and a second server on the same data. In 60 generated shop states, the board's 499 waits and 89 "Other screens" menus matched a model written from NOTES.md. I didn't try real mail, backups, or a board left on overnight.

### Bugs

**1. After a move, the darkroom's "Mark exposed" makes the other job ready, with no warning.**

- Input: the only screen is number 1, 110 mesh. Dana has taken and coated it for Later, which is 14 days off. Rush is 7 days off, with one color on 110. Dana has the Darkroom page open, and goes to expose Later's artwork. Eli moves screen 1 to Rush. Dana comes back, and presses "Mark exposed" on screen 1.
- Right answer: the press is stopped, and Dana is told that the screen has changed. The Screens list and the screen's own page both do that, after the same steps. A job is only ready when its screen carries that color's design, and this one carries Later's.
- What it did: the row now read "For Rush", but had the same screen and the same button in the same place. Dana got no notice, and the page still said to take a screen "so that nobody else can". The first press was saved. The printer's board had Rush under "Can start now", and it could be marked as printed.

**2. The only stencil of an open job's design is listed for washing, if that color has taken a blank screen.**

- Input: screens 1 and 2 are 110 mesh. Print Tees with screen 1, with no repeat expected. Order two repeats, for tomorrow and the day after, and take the screens that they're offered, which are 1 and 2. Print the first repeat. Enter Caps, 10 days off, with one color on 110.
- Right answer: screen 1 isn't suggested for washing. NOTES.md says that "a design that an open job needs isn't suggested for washing", and the second repeat still needs it, since its screen 2 is clean. Screen 1 would make that job ready and leave 2 for Caps, with no washout.
- What it did: the wash list had screen 1, for Caps, while the repeat said "To coat". Neither the repeat's page nor the screen's said that the stencil would do for it. With one repeat that took the blank screen by choice, it was the same, and "Mark clean" asked nothing. The cost is one stencil made again. If the rule is only meant for colors that haven't taken a screen, it's NOTES.md that's wrong.

### For the owner to decide

The first three are limits that README.md or NOTES.md names. I saw each happen.

- **Should a removed manager's new managers stay?** Bo invites a second address of his own as a manager, and accepts. After Bo is disabled, that account can disable the manager who removed him. A waiting invitee whom Bo promoted also joins as a manager, if someone else sent the invitation.
- **Should the board say when a job is waiting on a short one?** Giver needs a 230 mesh screen, and the shop has none, so it can't print. Waiter counts on Giver's 110 screen, and its card says "Screens due back", with a day. Only Waiter's own page warns that Giver is short.
- **Should a repeat be offered a blank screen when its stencil is coming back?** One repeat of Club has the held stencil, and prints in 3 days. A second, in 10 days, is offered the only clean screen, and will hold it too. Caps, in 14 days, is then "Short of screens", though the two screens would do for all three jobs.
- **Is the darkroom fast enough at the limits?** With 9,999 screens and 300 twelve-color jobs, its page took about 10 seconds to open, and 7 to show a Take. With 600 screens and 100 four-color jobs, both took under a second.

Renaming a ready job and its ink leaves it ready, and a worker who takes the name "Manager" passes as one in a screen's history. I saw both, but the owner has already accepted them.
