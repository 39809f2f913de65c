# Notes

## Open questions
There are none.

## Rules that always hold
Who may do what:

- Only people whom a manager has invited can sign in. They all see every job and every screen, and a visitor sees none.
- Only managers see email addresses, invite people, give roles, change the turnaround, and enter, change, cancel, reopen and repeat jobs.
- When a manager is disabled or given another role, each waiting invitation that they're known to have sent is withdrawn in the same step. Enabling or promoting them again doesn't bring it back.
- Only printers and managers mark a job as printed, and only while it's ready.
- Only darkroom workers and managers add, take, move, mark, hold and retire screens. A printer changes a screen only by printing its job.

Jobs and screens:

- A job is ready only when every color has its own screen, of the required mesh, carrying that color's design.
- A job is never deleted, and one that's printed or canceled can't be edited until it's reopened.
- A screen is only taken for a color of an open job that needs its mesh, and a color never has two.
- If two workers take or move the same screen for different jobs, only one succeeds. The other is told which job has it.
- A screen is only moved while it's clean or coated, to a job with an earlier date. That changes no other screen, and nothing moves by itself.
- When someone else gives a screen in a worker's open Coat or Expose list to another color, that worker's next press there isn't saved.
- A design is only on the mesh that it was exposed on. A screen that's given another mesh keeps its stage and loses its design, even if the count was only mistyped.
- A spoiled screen has no design, so it never makes a job ready and is never offered as a stencil.
- A hold ends only when a manager releases it, and not when its screen is spoiled or its job is printed, changed or canceled. Until then the screen is never suggested for washing, and can't be washed out, retired or given another mesh.
- No screen is offered for two colors, and no job is offered a blank screen while an earlier job goes without one of that mesh.
- Only finished screens are suggested for washing, and only as many as are needed. The only stencil of an open job's design and mesh never is, while that color has no exposed screen.

Looking ahead:

- A screen is never counted on by two jobs at once. It only passes to another design after at least the turnaround, and not if it's held, or will be by then.
- Looking ahead never makes a job ready, and never changes which screens are offered or listed for washing.

## Other rules
People:

- An invitation belongs to the manager who last sent it, even if the invitee is then given another role or asks for a new link.
- Two people may share a name, and anyone can change their own.

Jobs:

- A job has 1 to 12 colors, and jobs are numbered from 1001.
- A date has to be in the years 2000 to 2099. One in the past shows as late, by the reader's own calendar. Jobs with the same date go in the order in which they were entered.
- Only a printed job can be repeated, and its repeat has the same designs. Renaming an ink keeps its design, and a ready job stays ready. So for new artwork, remove the color and add another.
- When a job is printed or canceled, or one of its colors is removed or given another mesh, the screens are let go. Blank ones go back in the rack, and exposed ones are finished with.
- A job whose screen is marked as finished with stays open. Neither it nor a reopened job gets its screens back by itself. It's offered those that still have its designs, and isn't ready until they're taken again.
- What's typed in a job's form stays on that device, for that account, until it's saved, canceled or discarded. Signing out doesn't erase it.

Screens:

- Screens are numbered from 1 to 9999, have a mesh count from 20 to 500, and are added up to 100 at a time. If any of those numbers is in use, none is added. Mesh counts must be equal, so 160 won't do for 156.
- A screen goes from clean to coated, to carrying a design, to finished with, and is then washed clean. It has to be taken for a color before it's exposed.
- A taken screen can't be retired or given another mesh. Retiring one frees its number and erases its history.
- A screen's history has its last 30 changes, with people's current names.
- A finished screen is labeled with the first job that has its design, which is a repeat order if the color was added there.
- A stencil that's older than the app matches no job. Its screen can be added as finished with, and held, but can't be taken until it has been washed out.
- If a job is expected to repeat, each of its screens is held as soon as it's finished with, unless it's spoiled, the job is being canceled, or its color has been removed or given another mesh.
- A coating, or any screen with a known design, can be marked as spoiled, on a job or in the rack, held or not. It leaves its job and is finished with. While it's held, its page and the Screens list say "Held but spoiled", even if the hold came afterward. One that was spoiled before the app recorded that, or whose stencil is older than the app, shows only as held.

Offers and the wash list:

- A color with no screen, including one whose screen was spoiled or moved, is offered a finished one that still has its design, or else a coated one, or else a clean one, or else one to wash out. That goes strictly by date, even to an early job that can't be completed.
- Among stencils of one design, a held one goes first, and then the one that has gone untouched for longest. A closed job's page shows just one, which is held if any is.
- Among blank screens, the lowest number goes first. Among those to wash, ones with no usable design go first, and then those that have gone untouched for longest. A design is usable only while some job, open or closed, has that color on that screen's mesh.
- Until a color's own screen is exposed, one free stencil of its design and mesh stays off the wash list, however far off its job is, and even if an earlier one goes short. Colors with no screen get theirs first, as offers. Those that have taken a blank screen then each get a *kept stencil*, in date order.
  - The job's page names a kept stencil, and says that putting the blank screen back would let it be used. The stencil's page and the Screens list say "Kept for" that color.
  - The darkroom may still wash out an unheld stencil that's kept or offered, from either of those, which asks first.
- A worker may overrule an offer from the color's "Other screens" menu, whatever the color is offered or waiting for. The menu is on the job's page and in the darkroom's Take list. Its button is an arrow beside a Take button, and otherwise reads "Other screens".
  - It lists the free blank screens of the color's mesh. The pages only let a stencil be taken for the color that it's offered to.
  - It then lists those that can be moved to the color, with the latest date first and then the lowest number. Each gives its number, its stage, and its job's name and date. Dates count as they're entered when the move is made, even for late jobs, and the same date isn't later.
  - A move asks first, naming the job that loses the screen, and is refused if the screen has changed since it was chosen. The screen keeps its stage, and its history names both jobs. The color that loses it may wait for it to come back.
- Where a color says "No screen", its job's page tells everyone if a later job has a blank one.
- In the wash list, "Still N short" counts and names only the colors that say "No screen", and goes if there are none. A mesh that has colors waiting says how many, and they count as needed.
  - It counts each of the mesh's finished screens that isn't listed once: as held if it is, even when it's offered to a repeat, and otherwise as kept.
  - It adds how many blank screens of that mesh are taken for jobs dated after the one that it names, if any are.

Looking ahead:

- The turnaround is a whole number from 1 to 10, starts at 2, and is shown to everyone on the board. Counting starts the day after printing, so with 2, a screen that's printed on Friday, Saturday or Sunday is due on Tuesday.
- Only a color that has no screen, and is offered none, can wait for one. The open jobs are gone through in date order, ready or not, and each job's colors in their order. Today is by the reader's calendar. Each job gives back the screens that it has, is offered or is waiting for.
  1. A screen that's given back passes to the next such color that has the same design and mesh and isn't already waiting. It's due on the giving job's date, held or not.
  2. Otherwise it's due one turnaround after that date. It doesn't come back if it's held, or will be because this job, or an earlier one that uses it, is expected to repeat.
  3. Any other such color waits for a screen of its mesh that's due by its job's date, and that no other color is waiting for. The one that's due soonest goes first, and then the lowest number. If there's none it says "No screen", and its job's other colors keep what they're waiting for.
- A color that waits says "Due back", with the day. Its job's page gives the screen's number, links to the giving job, and says so if that job is short. A screen's page lists the jobs that are waiting for it, in order.
- A job is "Short of screens" if a color says "No screen". Otherwise, if a color is waiting, it's "Screens due back", even if another needs a washout.

The pages:

- A screen that stops a press in a list, as README.md describes, is a *stray*, and so is one that left for a reason that the page can't tell. The stop comes on each board or Darkroom page that was open, even if the screen has come back. Nothing is saved, and the worker is told each stray's number, and any job that has now taken it.
- A screen that stays in the wash list isn't a stray. If it's now for another job it stops nothing, and if it has changed, as when it's spoiled, it only stops a press on its own row.
- Any name, customer, ink, note or hold reason that the forms accept can be read in full on the pages for jobs and screens, on a phone 375 pixels wide, with no sideways scrolling. A long word is broken to fit.
