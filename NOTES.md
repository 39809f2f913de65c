# Notes

## Open questions
The brief leaves these open. Each has the answer that the app gives today.

- **Should an early job keep its screens if it can't be completed anyway?** It does. Screens go out strictly by date, even when a later job could have started with them.
- **May a worker overrule the date order?** Yes. The app's choice is only an offer until someone takes a screen, and they may take any free one of the right mesh.
- **Is a screen washed for an early job if a later job needs the design on it?** No. It's kept for the later job, however far off that is, and the early job shows as short. The board says how many are kept, and the darkroom may still wash one from its own page.
- **Does a hold end when the repeat order is printed?** No. It lasts until a manager releases it.
- **What about a stencil that was made before the shop used this app?** Its screen can be added as finished with, and held. But no job is known to match it, so it can't be taken until it has been released and washed out.
- **Will a nearby mesh do, such as 160 for 156?** No. The counts have to be equal. Frame sizes aren't tracked.
- **Should a job still be ready after an ink is renamed?** It is, since the app can't tell a corrected name from new artwork. The form says so, but doesn't ask.
- **Should a job close when the darkroom has finished with its screens?** It stays open, and its screens stay off the wash list. They have to be taken again before it can be marked as printed.
- **May two people have the same name?** They may, and anyone can change their own. A screen's history shows only current names, so a worker could pass as someone else there.

## Rules that always hold
Who may do what:

- Only people whom a manager has invited can sign in. They all see every job and every screen, and a visitor sees none.
- Only managers see email addresses, invite people and give roles.
- An invitation can't be accepted once its known sender has been disabled, or has stopped being a manager.
- Only managers enter, change, cancel, reopen and repeat jobs.
- Only printers and managers mark a job as printed.
- Only darkroom workers and managers add, take, mark, hold and retire screens. A printer changes a screen only by printing its job.
- Only managers release a hold.

Jobs and screens:

- A job is ready only when every color has its own screen, of the required mesh, carrying that color's design.
- A job that isn't ready can't be marked as printed.
- If two workers take the same screen for different jobs, only one succeeds. The other is told which job has it.
- A color never has two screens.
- A design is only on the mesh that it was exposed on. A screen that's given another mesh keeps its stage and loses its design, even if the count was only mistyped.
- A screen is only taken for a color of an open job, and has the mesh that the color needs.
- No screen is offered for two colors, and no job is offered a blank screen while an earlier job goes without one of that mesh.
- A stencil that has been marked as spoiled never makes a job ready, and is never offered as having a design.
- A held screen, spoiled or not, is never suggested for washing. It can't be washed out, retired or given another mesh either.
- Only finished screens are suggested for washing, and only as many as are needed.
- A job is never deleted, and one that's printed or canceled can't be edited until it's reopened.

## Other rules
- An invitation belongs to the manager who last sent it. Changing the invitee's role, or their asking for a new link, doesn't change that.
- A screen goes from clean to coated, to carrying a design, to finished with, and is then washed clean. It has to be taken for a color before it's exposed.
- A coating, or any screen with a known design, can be marked as spoiled, on a job or in the rack, held or not. The screen leaves its job and is finished with, with no design. Its color is supplied like any other that has no screen, and a hold that it had stays.
- A held screen that has been spoiled shows as "Held but spoiled", on its page and in the Screens list, even if the hold came afterward. One that was spoiled before the app recorded that, or whose stencil is older than the app, shows only as held.
- Marking a screen as finished with doesn't close its job. The job stops being ready, and is offered that screen again.
- Jobs with the same date go in the order in which they were entered. A date may be in the past, and the job then shows as late, by the reader's own calendar. It has to be in the years 2000 to 2099.
- A color is offered a finished screen that still has its design, or else a coated one, or else a clean one, or else one to wash out.
- Among blank screens, the lowest number goes first. Among those to wash, ones with no usable design go first, and then those that have gone untouched for longest.
- If several screens have a color's design, a held one goes first, and then the one that has gone untouched for longest. A closed job's page shows just one, which is held if any is.
- When a job is printed or canceled, or one of its colors is removed or given another mesh, the screens are let go. Blank ones go back in the rack, and exposed ones are finished with.
- If a job is expected to repeat, each of its screens is held as soon as it's finished with, unless it's spoiled, the job is being canceled, or its color has been removed or given another mesh. A hold that it already had stays.
- Only a printed job can be repeated.
- A repeat order has the same designs as the job that it repeats. Renaming an ink keeps its design, so for new artwork, remove the color and add another.
- A finished screen is labeled with the first job that has its design, which is a repeat order if the color was added there.
- A reopened job doesn't get its screens back by itself. It's offered those that still have its designs.
- What's typed in a job's form stays on that device, for that account, until it's saved, canceled or discarded. Signing out doesn't erase it.
- A job has 1 to 12 colors. Jobs are numbered from 1001.
- Screens are numbered from 1 to 9999, have a mesh count from 20 to 500, and are added up to 100 at a time. If any of those numbers is in use, none is added.
- A screen that's taken or held can't be retired or given another mesh. Retiring one frees its number and erases its history.
- Any name, customer, ink, note or hold reason that the forms accept can be read in full on the pages for jobs and screens, on a phone 375 pixels wide, with no sideways scrolling. A long word is broken to fit.
- A screen's history has its last 30 changes.
