# Screens Ready for Press

A shirt printing shop's readiness board. It lines up free screens with jobs in date order, shows which jobs can start, and lists the finished screens to wash out for the rest. Every page follows other people's work as it happens.

- **Managers** enter jobs, order repeats, release holds and invite people. They can do everything else too, including demoting or disabling each other.
- **Darkroom workers** have four lists: wash out, take, coat and expose. They also add, hold and retire screens.
- **Printers** see what can start, and mark it printed.

NOTES.md has the rules, and the questions that the brief left open.

## Starting it

    ADMIN_EMAIL=you@example.com ADMIN_PASSWORD=a-long-password stet run --watch

That needs Node 22.15 or later. Open http://127.0.0.1:8081 and sign in as that first manager. Add the shop's screens, enter a job, and invite the others from People. Until mail is set up, `stet run` prints each invitation.

To check it, run `stet prove --thorough` and `stet test --thorough --scripts`. The tests also need Chromium and Python 3.

## What's proved, and what's tested
These are proved, trusting Stet's store:

- A job only counts as ready if each color has its own exposed screen of the right mesh, and only a ready job can be marked as printed. That a job with all its screens does count as ready, and that the board shows it, is only tested.
- No change passes a taken screen straight to another job, or retires it. That exactly one of two racing workers wins, and the other is told, is only tested.
- The plan never picks a held screen for washing, or one that isn't finished with. Turning the plan into the wash list is only tested.
- No change washes, spoils or retires a held screen, and only a manager can release one.
- The matching offers a color only a free screen of its mesh, and no screen twice. A color only waits for a washout, or goes without, if every blank screen of its mesh went to a color ahead of it. Putting the colors in date order is only tested.
- Only a manager changes a job, except that a printer can mark one as printed. A printer changes no screen but those which that lets go.

These are checked on every change, which isn't saved if it breaks one: a color has at most one screen, and a taken screen has the mesh, and any design, that its open job needs.

Everything else is only tested, including the pages, signing in, who can see email addresses, stale pages, lost replies and crashes. test/full_rack.py runs 9,999 screens and 300 jobs through the built server, but not through the page.

## Reading the code
Start with src/rows.stet and src/state.stet, which have the data and its rules. src/lifecycle.stet moves a screen through its stages, src/matching.stet shares out screens, and src/board.stet makes the board. src/access.stet says who may do what. No table is private, since everyone in the shop may read all of them. The pages are in site/src/, and what both sides use is in share/.

The pages use Stet's look, data table, dialogs, menus, toasts, combobox and icons. The darkroom's columns don't use extra/sortable, since dates decide their order. They don't use widgets/tabs either, so that a worker can see a screen move from one to the next.

## Putting it online
Stet's pages are experimental, and `stet doc KNOWN.pages` lists their known bugs.

For a hosting service, run `stet release --verify --target x86_64-linux-gnu` and then `stet deploy docker`, which adds a Dockerfile and out/backup. Ship everything in out/, and give it these settings. `stet doc DEPLOY BACKUPS` has the rest.
- HOST=0.0.0.0 serves other machines, and PORT is 8080 by default. HOSTS lists the names that people call it by, separated by commas, such as notes.example.com or a router's nas.lan or nas.fritz.box. The server refuses any other, apart from an address or a local name such as localhost.
- STET_BEHIND_PROXY=https says that a proxy in front of it handles TLS. With no proxy, as on a local network, set it to `none`. Passwords and cookies then travel unencrypted.
- DATA is the folder that it saves in, which has to be on a disk that lasts. After the first start, set DATA_THERE=1, so that it won't start empty if that disk is missing. Back it up with `out/backup --from FOLDER --to NEW_FOLDER`, and never with cp.
- ADMIN_EMAIL and ADMIN_PASSWORD add the first manager. Use an address that's yours, since its mail can reset the password. If no manager can sign in, a new address adds another.
- SMTP is the mail relay's HOST:PORT, and SMTP_LOGIN is user:password@HOST if it needs a login. MAIL_FROM is the sender's address, and SITE_URL is where a mail's links lead.
