# Screens Ready for Press

A shirt printing shop's readiness board. It lines up free screens with jobs in date order, shows which jobs can start, and lists the finished screens to wash out for the rest. Every page follows other people's work as it happens.

- **Managers** enter jobs, order repeats, release holds, set the turnaround and invite people. They can do everything else too, including demoting or disabling each other.
- **Darkroom workers** have four lists: wash out, take, coat and expose. They also add, move, hold and retire screens.
- **Printers** see what can start, and mark it printed.

The board also looks ahead. A color that has no screen today can wait for one that an earlier job will give back, and a job that only lacks those says "Screens due back". So "Short of screens" means that some color has none coming in time. The *turnaround* is the working days that it takes to wash out a printed screen and prepare it again, and starts at 2. Looking ahead is a forecast, with these limits:

- Holidays aren't known. Every Monday to Friday counts as a working day.
- A color that's offered a screen today keeps that offer, even if it could have waited and left the screen to another.
- Waiting reserves nothing, so the screen that finally arrives may be another one.
- It assumes that every job prints on its date, even a short one, and that a late one prints today.

A rush job can have a blank screen that's taken for a later job. The color's "Other screens" menu lists them after the free ones, and the job's page and the wash list say when there's one for a color that's short. A darkroom worker or a manager has to choose one and confirm, since nothing moves by itself. The later job may be left short.

A list may change while a worker is away with a screen. So if one leaves the Wash out, Coat or Expose list without being marked, or passes to another color in Coat or Expose, the next press in that list is stopped once, and the page names the screen. The app can't know which screen is in someone's hands, so that has limits:

- It stops whoever presses next on that page, even for a screen that they never touched. The second press is saved whichever screen they have, and two people who share a page get one stop between them.
- A page only knows what its lists have shown since it was opened. Reloading it, or going to another page and back, starts afresh. The buttons on a job's page, a screen's page and the Screens list only watch their own screen.
- A new row, or a list in a new order, stops nothing. Nor do the worker's own changes on that page. So read the number before you press.
- A page that was hidden or offline only sees where each screen ended up. It stops the press if it can't tell why one left, as when it was exposed and its job has been printed since. It can miss one that went away and came back, if that's still to be washed, or has since been marked for the same color.
- A colleague's change may arrive with the answer to the worker's own save. If a screen then leaves the wash list, the press is stopped, whoever caused that. But two such changes are taken for the worker's own: one to the very screen that they saved, and one to any screen while they press "Mark printed" on the board.
- A stop undoes nothing. If you've washed a screen that has left the list, mark it clean on its own page, or spoiled if a job has taken it as a stencil.

Managers aren't told when an invitation can't be delivered. People lists that person as "Invited", like anyone else.

When a manager is disabled or given another role, every invitation of theirs that hasn't been accepted is withdrawn in the same step. Enabling or promoting them again doesn't bring it back. That has two limits, so look through People when you remove a manager:

- People who have already accepted stay, even if the account is a second address of that manager's.
- Invitations that were saved before the app recorded senders stay too, since their sender isn't known. Withdraw one by hand, or send it again to make it yours.

NOTES.md has the rules.

## Starting it

    ADMIN_EMAIL=you@example.com ADMIN_PASSWORD=a-long-password stet run --watch

That needs Node 22.15 or later. Open http://127.0.0.1:8081 and sign in as that first manager. Add the shop's screens, enter a job, and invite the others from People. Until mail is set up, `stet run` prints each invitation.

To check it, run `stet prove --thorough` and `stet test --thorough --scripts`. The tests also need Chromium and Python 3.

## What's proved, and what's tested
The proofs cover the server's queries and mutations, and two things that the page works out: what's due back, and what can be moved. They trust Stet's store, and the role that signing in gives. They say nothing about a call that panics or runs out of time, or about what a page draws.

They're about what people have marked, so "ready" is only as true as those marks. Below, a screen or a job is *unchanged* if it's still the version that the page sent with the request. A page follows other people's work, so that may be newer than what the person last read. Stopping their press in that case is only tested, apart from the server's share of it that's given below.

**Proved of the board** (src/readiness.stet, src/plan.stet and src/board.stet):

- Each open job has one card, in order of date and then of number. It says ready just when every color has its own exposed screen, with the right mesh and design. Which of the other labels it gets is only tested.
- A color is only offered a free screen of its mesh, and no screen is offered twice.
- A color with no screen is offered the one that takes the least work: one with its design, then a coated one, a clean one, and last one to wash out. It only misses a better one if that went to the same job or an earlier one, or if it would mean washing out a design that's offered to another color or kept for one. The choice among screens that take the same work is only tested.
- No job is offered a blank screen while an earlier one waits for that mesh. Nothing is listed for washing while a blank screen of its mesh is neither taken nor offered.
- The wash list has just the screens that the cards are waiting to have washed. Each is finished with, and none is held.
- While an open job's color has no exposed screen, the only free stencil of its design and mesh is never on the wash list.
- On a closed job's page, a color shows a screen that has its design and mesh, if there is one. If any of those is held, it shows a held one.

Which of several stencils is kept, and washing out unusable ones first, are only tested. So are the counts beside the wash list, and the offers and kept stencils on the pages for jobs and screens.

**Proved of looking ahead** (share/look_ahead.stet, share/turnarounds.stet, src/schedule.stet and site/src/outlook.stet). The server lists the open jobs' colors in a *schedule*, and the page works out the waits from that.

- The schedule is in date order, and gives no screen to two colors. It's right about each color's date, mesh and design, whether a repeat is expected, which screen it has or is offered, and whether that's held. That no color is left out is only tested.
- Only a color with no screen waits. It waits for a screen of its mesh that the giving job uses first. That screen is due by the waiting job's date, or today if that job is late.
- If two colors count on one screen, their jobs are at least the turnaround apart, unless they have the same design.
- Once a screen is held, or is counted on by a job that's expected to repeat, it's never counted on for another design.
- Looking ahead only changes a card by turning "No screen" into "Due back". A short job with no "No screen" left then says "Screens due back". No offer changes, and nor do the screens to wash out.

It's only tested that each page uses that schedule, the shop's turnaround and the reader's date, and shows the waits that were worked out. It's also only tested that a color waits whenever it can, and which screen and day it gets. The same goes for the counts, a screen's list of waiting jobs, and the warning that a giving job is short.

**Proved of taking, moving, spoiling, printing and canceling** (src/darkroom.stet, src/jobs.stet and site/src/later_screens.stet). Only a darkroom worker or a manager can take, move or spoil a screen, and only if it's unchanged. It's only taken or moved for a color of an open job that has no screen and needs that mesh. None of the three changes any other screen.

- Within those limits, a screen can be taken just when it's free, and is blank or has the color's design. Afterward it's on that color, and nobody else can take it as a free screen.
- It can be moved just when it's clean or coated, and is taken for a job with a later date. Afterward it's on the new color, at the same stage, and the same jobs are ready as before.
- It can be marked as spoiled just when it's coated or has a known design. Afterward it's off its job and finished with. It has no design, and any hold stays.
- A color's menu offers to move just the blank screens of its mesh that are taken for later jobs, with the latest date first and then the lowest number. That's of the screens that the page is sent. Sending the right job and date with each is only tested.
- A job can be marked as printed just when a printer or a manager asks, and it's open, ready and unchanged.
- Canceling a job neither places a hold nor ends one.

It's only tested that racing requests take turns, and that the loser is told who won. So are a screen's history, the question before a move, the notes about later jobs' screens, and refusing the other steps, such as "Mark clean", for a screen that has changed.

**Proved of a press in a list** (src/darkroom.stet). The page sends the list as it showed it. The press isn't saved if the page says that a screen has strayed, or if one in Coat or Expose is no longer on the color that was shown. That the page remembers its lists rightly is only tested. So are the server's check of the wash list, what the worker is told, and that any other press is saved.

**Proved of every change, whichever route makes it** (src/state.stet). These are also checked as each change is saved.

- A taken screen is on a color of an open job. It has that color's mesh, never has another color's design, and can't be retired.
- It only passes straight to another color if it's clean or coated, and that color's job has an earlier date. It keeps its stage and its mesh.
- A held screen, spoiled or not, isn't washed, retired or given another mesh, and only a manager can release it. It only loses its design by being spoiled. That asking for a hold places one is only tested.
- An unheld screen that leaves its job gets a hold just when a repeat could use it. That means that the job is expected to repeat and isn't canceled, and the screen still has the design and mesh of one of its colors.
- Only a clean screen can be coated, and only a finished one can be washed out.
- A screen only gets a design by being exposed when it's coated and taken, and never keeps one through a change of mesh.
- A spoiled screen stays so, with no design, until it's washed out or retired. So it can't make a job ready, or be offered as having a design.
- Only a manager changes the turnaround.
- Only a ready job is marked as printed. No job is deleted, and all that can happen to a closed one is reopening.
- Only a manager changes a job, except that a printer can mark one as printed. That lets the job's screens go, and a printer can't change a screen in any other way.

**Only checked as each change is saved:** a color has at most one screen, only a manager sets someone else's name, and the known sender of each waiting invitation is a manager who isn't disabled. That the right sender is recorded, and that a withdrawn link is refused, is only tested.

**Everything else is only tested,** including that the other mutations accept what's valid, job numbers, that only repeat orders share a job's designs, that a screen's buttons act on that screen, the pages, signing in, lost replies and crashes.

- src/random_days.tests has all three roles play generated days, one at a time and several at once. It compares each outcome, the rack, the board and the waits with a plain shop that's written from NOTES.md. When several act at once, it checks the deeds that were done, and not why the others were refused.
- src/watched_days.tests leaves a page open through such days, and checks just when a press is stopped. src/wrong_screen.tests has worked cases, and in src/list_races.tests a press and a colleague's change cross on the network.
- src/plan.tests compares what's offered and kept with the plain shop's, in generated racks of old stencils. src/wash_list.tests reads worked cases back.
- src/schedule.tests compares the waits with that plain shop's, in generated shops that are booked three weeks ahead. src/due_back.tests reads worked cases back from the pages, and so does src/rush_jobs.tests for moving screens.
- src/random_staff.tests has managers invite, demote and disable each other in generated orders, and compares People and every mailed link with a plain list.
- src/access.tests looks for any reply that gives away an email address to someone who isn't a manager.
- src/long_text.tests measures the longest text that the forms accept, in Chromium at three widths.
- test/full_rack.py runs 9,999 screens and 300 jobs through the built server, but not through the page.

## Reading the code
Start with src/rows.stet and src/state.stet, which have the data and its rules. src/lifecycle.stet moves a screen through its stages, src/matching.stet shares out screens, and src/board.stet makes the board. share/look_ahead.stet finds the screens that are due back, and site/src/outlook.stet adds them to the board. site/src/later_screens.stet finds the ones that can be moved to an earlier job. share/work_lists.stet says when a screen has strayed from a list, and site/src/list_watch.stet stops the next press there. src/access.stet says who may do what. No table is private, since everyone in the shop may read the jobs and screens, and no query shows who sent an invitation. The pages are in site/src/, and what both sides use is in share/.

The pages use Stet's look, data table, dialogs, menus, toasts, combobox, drafts and icons. The darkroom's columns don't use extra/sortable, since dates decide their order. They don't use widgets/tabs either, so that a worker can see a screen move from one to the next.

## Putting it online
Stet's pages are experimental, and `stet doc KNOWN.pages` lists their known bugs.

For a hosting service, run `stet release --verify --target x86_64-linux-gnu` and then `stet deploy docker`, which adds a Dockerfile and out/backup. Ship everything in out/, and give it these settings. `stet doc DEPLOY BACKUPS` has the rest.
- HOST=0.0.0.0 serves other machines, and PORT is 8080 by default. HOSTS lists the names that people call it by, separated by commas, such as notes.example.com or a router's nas.lan or nas.fritz.box. The server refuses any other, apart from an address or a local name such as localhost.
- STET_BEHIND_PROXY=https says that a proxy in front of it handles TLS. With no proxy, as on a local network, set it to `none`. Passwords and cookies then travel unencrypted.
- DATA is the folder that it saves in, which has to be on a disk that lasts. After the first start, set DATA_THERE=1, so that it won't start empty if that disk is missing. Back it up with `out/backup --from FOLDER --to NEW_FOLDER`, and never with cp.
- ADMIN_EMAIL and ADMIN_PASSWORD add the first manager. Use an address that's yours, since its mail can reset the password. If no manager can sign in, a new address adds another.
- SMTP is the mail relay's HOST:PORT, and SMTP_LOGIN is user:password@HOST if it needs a login. MAIL_FROM is the sender's address, and SITE_URL is where a mail's links lead.
