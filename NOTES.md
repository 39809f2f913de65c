# Notes

## Open questions
There are none.

## Rules that always hold
Who may do what:

- Only people whom a manager has invited can sign in. They all see every job and every screen, and a visitor sees none.
- Only managers see email addresses, invite people and give roles.
- An invitation can't be accepted once its known sender has been disabled, or has stopped being a manager.
- Only managers enter, change, cancel, reopen and repeat jobs.
- Only managers change the turnaround.
- Only printers and managers mark a job as printed.
- Only darkroom workers and managers add, take, move, mark, hold and retire screens. A printer changes a screen only by printing its job.
- A hold ends only when a manager releases it, and not when its repeat order is printed or canceled, or its screen is spoiled.

Jobs and screens:

- A job is ready only when every color has its own screen, of the required mesh, carrying that color's design.
- A job that isn't ready can't be marked as printed.
- If two workers take or move the same screen for different jobs, only one succeeds. The other is told which job has it.
- A screen that carries a design is never moved.
- A screen is only moved to a job with an earlier date.
- Moving a screen changes no other screen, and nothing moves by itself.
- When someone else gives a screen in a worker's open Coat or Expose list to another color, that worker's next press there isn't saved.
- A color never has two screens.
- A design is only on the mesh that it was exposed on. A screen that's given another mesh keeps its stage and loses its design, even if the count was only mistyped.
- A screen is only taken for a color of an open job, and has the mesh that the color needs.
- No screen is offered for two colors, and no job is offered a blank screen while an earlier job goes without one of that mesh.
- A stencil that has been marked as spoiled never makes a job ready, and is never offered as having a design.
- A held screen, spoiled or not, is never suggested for washing. It can't be washed out, retired or given another mesh either.
- While an open job's color has no exposed screen, the only stencil of its design and mesh is never suggested for washing.
- Only finished screens are suggested for washing, and only as many as are needed.
- A job is never deleted, and one that's printed or canceled can't be edited until it's reopened.

Looking ahead:

- A screen is never counted on by two jobs at once. Each follows the one before it by at least the turnaround, unless the design is the same.
- A screen that's held, or will be by then, is never counted on for another design.
- Looking ahead never makes a job ready, and never changes which screens are offered or listed for washing. Waiting reserves nothing.

## Other rules
- An invitation belongs to the manager who last sent it. Changing the invitee's role, or their asking for a new link, doesn't change that.
- Two people may share a name, and anyone can change their own. A screen's history shows current names.
- A screen goes from clean to coated, to carrying a design, to finished with, and is then washed clean. It has to be taken for a color before it's exposed.
- A coating, or any screen with a known design, can be marked as spoiled, on a job or in the rack, held or not. The screen leaves its job and is finished with, with no design. Its color is supplied like any other that has no screen, and a hold that it had stays.
- A held screen that has been spoiled shows as "Held but spoiled", on its page and in the Screens list, even if the hold came afterward. One that was spoiled before the app recorded that, or whose stencil is older than the app, shows only as held.
- Marking a screen as finished with doesn't close its job. The job stops being ready, and is offered that screen again. It has to be taken again before the job can be marked as printed.
- Screens are offered strictly by date, even to an early job that can't be completed. That's only an offer, and a worker may overrule it by taking any free blank screen of the color's mesh. The pages only let a stencil be taken for the color that it's offered to.
- A color that hasn't taken a screen can be given a clean or coated one of its mesh that's taken for a later job, whatever it's offered or waiting for. That goes by the dates as they're entered when the move is made, even for late jobs, and the same date isn't later. The screen keeps its stage, and its history names both jobs. The color that loses it is supplied like any other that has no screen, and may wait for this one to come back.
- A color's "Other screens" menu lists the free blank screens, and then those that can be moved to it, with the latest date first and then the lowest number. Each of those gives its number, its stage, and its job's name and date. Choosing one asks first, naming the job that loses it, and is refused if the screen has changed since it was chosen.
- That menu is on the job's page and in the darkroom's Take list, which only has the colors that are offered a screen to take. Its button is an arrow beside a Take button, and otherwise reads "Other screens".
- Where a color says "No screen", its job's page tells everyone if a later job has a blank one.
- Until a color's own screen is exposed, one free stencil of its design and mesh is kept off the wash list, however far off its job is, and even if an earlier one goes short. Colors with no screen get their stencils first, and are offered them. Otherwise it goes by date, and the usual order among stencils. The darkroom may still wash one that isn't held from its own page, which asks first.
- If a stencil is kept for a color that has taken a blank screen, the job's page names it, and says that putting the blank one back would let it be used. The stencil's page and the Screens list say "Kept for" that color.
- While a mesh is still short, the wash list counts each of its finished screens that isn't listed once: as held if it is, even when it's offered to a repeat, and otherwise as kept.
- In the Wash out, Coat and Expose lists, on the board or the Darkroom page, a screen *strays* if it leaves the list without that list's step being marked on it, or passes to another color while it's in Coat or Expose. If the page can't tell why one left, it counts as a stray.
  - The next press in that list, on each page that was open, is stopped once, even if the screen has come back. Nothing is saved. The worker is told each stray's number, and any job that has now taken it.
  - The worker's own changes on that page stop nothing. Nor does a new row, or a screen that's now to be washed for another job.
  - A screen that changes and stays in the wash list, as when it's spoiled, only stops a press on its own row.
- Mesh counts must be equal, so 160 won't do for 156. Frame sizes aren't tracked.
- A stencil that's older than the app matches no job. Its screen can be added as finished with, and held, but can't be taken until it has been washed out.
- Jobs with the same date go in the order in which they were entered. A date may be in the past, and the job then shows as late, by the reader's own calendar. It has to be in the years 2000 to 2099.
- A color is offered a finished screen that still has its design, or else a coated one, or else a clean one, or else one to wash out.
- Among blank screens, the lowest number goes first. Among those to wash, ones with no usable design go first, and then those that have gone untouched for longest. A design is usable only while some job, open or closed, has that color on that screen's mesh.
- If several screens have a color's design, a held one goes first, and then the one that has gone untouched for longest. A closed job's page shows just one, which is held if any is.
- The turnaround is the working days, Monday to Friday, that it takes to wash out a printed screen and prepare it again. It's a whole number from 1 to 10, starts at 2, and is shown to everyone on the board. Counting starts the day after printing, so with 2, a screen that's printed on Friday, Saturday or Sunday is due on Tuesday.
- Only a color that has no screen, and is offered none, can wait for one. The open jobs are gone through in date order, ready or not, and each job's colors in their order. Every job is assumed to print on its date, even a short one, and a late one today, by the reader's calendar. It then gives back the screens that it has, is offered or is waiting for.
  1. A screen that's given back is kept for the next such color that has the same design and mesh and isn't already waiting. It's due on the giving job's date, held or not.
  2. Otherwise it's due one turnaround after that date. It doesn't come back if it's held, or will be because this job, or an earlier one that uses it, is expected to repeat.
  3. Any other such color waits for a screen of its mesh that's due by its job's date, and that no other color is waiting for. The one that's due soonest goes first, and then the lowest number. If there's none it says "No screen", and its job's other colors keep what they're waiting for.
- A color that waits says "Due back", with the day. Its job's page gives the screen's number, links to the giving job, and says so if that job is short. A screen's page lists the jobs that are waiting for it, in order.
- A job is "Short of screens" if a color says "No screen". Otherwise, if a color is waiting, it's "Screens due back", even if another needs a washout.
- In the wash list, "Still N short" counts and names only the colors that say "No screen", and goes if there are none. It adds how many blank screens of that mesh are taken for jobs dated after the one that it names, if any are. A mesh that has colors waiting says how many, and they still count as needed.
- When a job is printed or canceled, or one of its colors is removed or given another mesh, the screens are let go. Blank ones go back in the rack, and exposed ones are finished with.
- If a job is expected to repeat, each of its screens is held as soon as it's finished with, unless it's spoiled, the job is being canceled, or its color has been removed or given another mesh. A hold that it already had stays.
- Only a printed job can be repeated.
- A repeat order has the same designs as the job that it repeats. Renaming an ink keeps its design, and a ready job stays ready. So for new artwork, remove the color and add another.
- A finished screen is labeled with the first job that has its design, which is a repeat order if the color was added there.
- A reopened job doesn't get its screens back by itself. It's offered those that still have its designs.
- What's typed in a job's form stays on that device, for that account, until it's saved, canceled or discarded. Signing out doesn't erase it.
- A job has 1 to 12 colors. Jobs are numbered from 1001.
- Screens are numbered from 1 to 9999, have a mesh count from 20 to 500, and are added up to 100 at a time. If any of those numbers is in use, none is added.
- A screen that's taken or held can't be retired or given another mesh. Retiring one frees its number and erases its history.
- Any name, customer, ink, note or hold reason that the forms accept can be read in full on the pages for jobs and screens, on a phone 375 pixels wide, with no sideways scrolling. A long word is broken to fit.
- A screen's history has its last 30 changes.
