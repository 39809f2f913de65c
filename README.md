# Screens Ready for Press

This is a readiness board for a shirt printing shop, which needs a screen of the right mesh for each ink color in a job. It lines up free screens with jobs in date order, shows which jobs can start, and lists the finished screens to wash out for the rest. It also looks ahead, so a color can wait for a screen that an earlier job will give back. Every page follows other people's work as it happens.

- **Managers** enter jobs, order repeats, release holds and invite people. They can do everything else too, including demoting or disabling each other.
- **Darkroom workers** wash out, take, coat and expose screens, from a list for each. They also add and retire screens, hold them for repeat orders, and move blank ones to rush jobs.
- **Printers** see what can start, and mark it as printed.

## Running it
You need Stet, and Node 22.15 or later. Start the server from this folder:

    ADMIN_EMAIL=you@example.com ADMIN_PASSWORD=a-long-password stet run --watch

The shop is empty the first time. These steps take one screen through a job and on to the wash list.

1. Open http://127.0.0.1:8081, and sign in with that address and password. You're the first manager.
2. Go to **Screens**, and press **Add screens**. Enter 110 as the mesh count, and press **Add**. The shop now has screen 1, which is clean.
3. Go to **Board**, and press **New job**. Name it Tees, give it today's date, and enter White as its ink and 110 as that ink's mesh. Press **Add job**, and its page says that screen 1 is lined up.
4. Go to **Darkroom**. Press **Take**, then **Mark coated**, and then **Mark exposed**, as the screen moves from list to list.
5. Go to **Board**. Tees is ready, so it's under "Can start now". Press **Mark printed**, and then **Yes, it's printed**.
6. Enter a second job as in step 3, and name it Caps. Back on **Board**, Caps says "Needs a washout", and screen 1 is in the "Wash out" list for it.

Invite the rest of the shop from **People**. Until mail is set up, `stet run` prints each invitation. NOTES.md has the rules in full.

## What's proved, and what's only tested
To check it all, run `stet prove --thorough` and `stet test --thorough --scripts`. The tests also need Chromium and Python 3.

The proofs are about what the server saves and answers, and two things that the page works out: what's due back, and what can be moved. They trust Stet's store, and the role that signing in gives. They say nothing about what a page draws, or a call that panics or runs out of time.

These are the three rules in SPEC.md:

1. **A job is ready only when every color has its own screen of the required mesh.** It's proved that the board says ready just when each color has its own exposed screen, with the right mesh and design, and that no other job can be marked as printed.
2. **A held screen is never suggested for washing.** That's proved of the wash list. It's also proved that a held screen is never washed out, retired or given another mesh, and that only a manager releases it. That asking for a hold places one is only tested.
3. **If two workers take the same screen, only one succeeds.** It's proved that a screen can only be taken while it's free, and that it's then on that color. That racing requests take turns, and that the loser is told who won, is only tested.

These are proved too:

- **Offers.** A color is only offered a free screen of its mesh, and no screen is offered twice. It gets the one that takes the least work, unless that went to the same job or an earlier one, or would mean washing out a design that's wanted. The choice among screens that take the same work is only tested.
- **The wash list.** It has just the finished screens that the jobs' cards need washed, and none while a blank screen of that mesh lies idle. It never has the only free stencil of an open job's color that isn't exposed yet. Its counts are only tested.
- **Looking ahead.** It makes no job ready, and changes no offer or washout. A color only waits for a screen of its mesh that's due in time. Two jobs that count on one screen either have the same design, or are at least the turnaround apart with no hold in between. That a color waits whenever it can, and which screen and day it gets, is only tested.
- **Taking, moving and spoiling.** Only a darkroom worker or a manager can do these, and each is saved just when the rules allow it and the screen is the version that the page sent. None changes another screen. A screen only moves while it's blank, to an earlier job, and of the screens that a page is sent, its menu offers to move just those.
- **A press in a list.** It isn't saved if the page says that a screen has strayed, or if one in Coat or Expose is no longer on the color that was shown. What the page remembers, the server's check of the wash list, and that any other press is saved, are only tested.
- **Every change, whichever route makes it.** A taken screen suits a color of an open job. A screen only gets a design by being exposed once it's coated and taken, and loses it if it's spoiled or given another mesh. An unheld one that leaves its job gets a hold just when an expected repeat could use it. No job is deleted, or edited while it's closed. Only a manager changes a job or the turnaround, except that a printer can mark a job as printed.

Three rules aren't proved, but are checked as each change is saved. A color has at most one screen, only a manager sets someone else's name, and the known sender of each waiting invitation is a manager who isn't disabled.

Take everything else as only tested, including the pages, signing in, lost replies and crashes. Besides worked cases, the tests play generated days and compare the app with a plain shop that's written from the rules. test/full_rack.py runs 9,999 screens and 300 jobs through the built server, but not through the page.

## Limits
The app only knows what people have marked, so "ready" is only as true as those marks. It doesn't track the sizes of frames.

**Looking ahead is a forecast.** It goes by the *turnaround*, which is the working days that it takes to wash out a printed screen and prepare it again.

- It doesn't know about holidays, so every Monday to Friday counts as a working day.
- It assumes that every job prints on its date, even a short one, and that a late one prints today.
- A color that's offered a screen today keeps that offer, even if it could have waited and left the screen to another.
- Waiting reserves nothing, so the screen that finally arrives may be another one.
- It doesn't count on a *kept stencil*, which is an old screen that stays off the wash list while a color with its design is being made on a blank one. So a later job can say "Short of screens" until that blank is exposed, though the stencil could then be washed out in time.

**The app can't know which screen is in someone's hands.** If a screen leaves the Wash out, Coat or Expose list without being marked, or passes to another color in Coat or Expose, the next press in that list is stopped once. That doesn't catch every slip, so read the number before you press.

- It stops whoever presses next on that page, even for a screen that they never touched. The second press is saved whichever screen they have, and two people who share a page get one stop between them.
- A new row, or a list in a new order, stops nothing. Nor do the worker's own changes on that page.
- A page only knows what its lists have shown since it was opened, so reloading it or leaving it starts afresh. The buttons on a job's page, a screen's page and the Screens list only watch their own screen.
- A page that was hidden or offline only sees where each screen ended up, and stops the press if it can't tell why one left. It can miss one that went away and came back, if that's still to be washed, or has since been marked for the same color.
- If a colleague's change arrives with the answer to the worker's own save, a screen that then leaves the wash list stops the press, whoever caused that. But the change passes as the worker's own if it's to the very screen that they saved, or to any screen while they press "Mark printed" on the board.
- A stop undoes nothing. If you've washed a screen that has left the list, mark it clean on its own page, or spoiled if a job has taken it as a stencil.

**Invitations need a manager's eye.** Disabling or demoting a manager withdraws their waiting invitations, but look through People afterward.

- People who have already accepted stay, even if the account is a second address of that manager's.
- Invitations from before the app recorded senders stay too. Withdraw one by hand, or send it again to make it yours.
- Managers aren't told when an invitation can't be delivered. People lists that person as "Invited", like anyone else.

Stet's pages are experimental, and `stet doc KNOWN.pages` lists their known bugs.

## Reading the code
AGENTS.md says where things are. The pages use Stet's look, data table, dialogs, menus, toasts, combobox, drafts and icons. The darkroom's columns don't use extra/sortable, since dates decide their order. They don't use widgets/tabs either, so that a worker can see a screen move from one to the next.

## Putting it online
For a hosting service, run `stet release --verify --target x86_64-linux-gnu` and then `stet deploy docker`, which adds a Dockerfile and out/backup. Ship everything in out/, and give it these settings. `stet doc DEPLOY BACKUPS` has the rest.
- HOST=0.0.0.0 serves other machines, and PORT is 8080 by default. HOSTS lists the names that people call it by, separated by commas, such as notes.example.com or a router's nas.lan or nas.fritz.box. The server refuses any other, apart from an address or a local name such as localhost.
- STET_BEHIND_PROXY=https says that a proxy in front of it handles TLS. With no proxy, as on a local network, set it to `none`. Passwords and cookies then travel unencrypted.
- DATA is the folder that it saves in, which has to be on a disk that lasts. After the first start, set DATA_THERE=1, so that it won't start empty if that disk is missing. Back it up with `out/backup --from FOLDER --to NEW_FOLDER`, and never with cp.
- ADMIN_EMAIL and ADMIN_PASSWORD add the first manager. Use an address that's yours, since its mail can reset the password. If no manager can sign in, a new address adds another.
- SMTP is the mail relay's HOST:PORT, and SMTP_LOGIN is user:password@HOST if it needs a login. MAIL_FROM is the sender's address, and SITE_URL is where a mail's links lead.
