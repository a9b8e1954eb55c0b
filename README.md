# The Copyists' Family Tree

A relay game for three to 27 people. A host sets a short passage and shares a code. Each player gets one timed look at the original or at someone's earlier copy, and types it from memory. The versions are then lined up without names, and everyone builds a family tree from the mistakes that were handed down. The reveal sets each tree and its score beside the true one. The group can then play more rounds, up to 27, taking turns to set the passage, and the app keeps their totals. Anyone but the host can leave, and come back while the code admits people. There's a puzzle to try alone at /practice.

    stet run --watch    # serves it at http://127.0.0.1:8081, and prints the mail with each sign-up code
    stet prove          # proves the claims
    stet test           # runs the tests, some of them in Chromium

It's written in Stet, and its tests and `stet run --watch` need Node 22.15 or later. NOTES.md has the rules of the game, and what was decided where the brief is silent.

## Limits
- **A round waits for its setter, and a game for its host.** Only the setter can move a round on, though the host can call off any but the first. Nobody else can choose a setter. The host can't leave, nor can a setter while their round is played, and nobody can be removed.
- **A bad connection costs a few seconds of a look,** and an outage or a slow reload can cost all of it. A page starts its clock when the server's reply arrives, so the text can stay past the look's end for as long as that reply took. No app can stop a photograph, or a second account.
- **The app tells nobody a parent, but people can work some out.**
  - Whoever looks before any copy is in reads the original, and may know it. The waiting screen shows when every desk is taken, so a player who was there from the start and never saw that knows that they're first. So does the only player in a round, and so may one who watches the only desk's time run out.
  - A player knows their own copy in the lineup, and may recognize the text that they read. With two players, each also knows who wrote the other copy.
  - If a desk comes free just as someone leaves the game, those who are waiting can guess that it was theirs.
  - A setter who watches sees the order of the turns, though not which copy is whose, and can still win.
- **Some inherited mistakes can still go unmarked as shared.** The texts can't always settle which of several equally short ways is the right one, so the lineup marks the way that has most in common with the other versions. That may not be what happened, and what happened may not be a shortest way at all.
- **Anyone can read the eight suggested passages,** even while writing a copy. Only a setter's own passage is secret.
- **Languages that are written without spaces** won't play well.
- **A text that mixes directions** runs in the direction of its first letter, so a Hebrew passage that opens with an English word runs left to right. "Lined up" has a word to a column, all in the original's direction. So a phrase or a whole copy that runs the other way has its words in the original's direction there, and is easier to read in "One by one". A notice that quotes unsaved words is an English sentence, and runs left to right.
- **Many accounts can fill the server.** Each can host 1,000 games of 27 rounds, which never expire, and anyone can make more accounts.
- **A round has no limit on its copies,** since those of people who leave stay, and newcomers take their room. With the longest texts and a tree from every copyist, each person's reveal takes the server about 0.2 seconds for 52 copies, and 6 for 260.
- **The totals are worked out each time that they're asked for.** Trees are only scored to break a tie for a round's win. If 27 different trees tie in all of 27 rounds of the longest texts, that takes most of a second for each person.

## What's proved
These hold in every round. They're about what the server saves and sends, so all that the page does is only tested, including the scores that it works out as it draws and which round it sends a press for.

- **The score.** A tree's score is exactly the fewest word insertions, deletions and replacements along its links. The reveal has each saved tree once, under its proposer's name, and gives that score for each finished tree and for the true one. What counts as a word, and whether two words are the same, is only tested, and REVIEWS.md has cases where that's wrong.
- **No loops.** In any tree, proposed or true, no version is its own ancestor. The true tree is checked for a loop or a missing parent each time that one is built, and that it always passes is only tested.
- **One parent.** Each copy has one parent, which was handed in earlier and never changes. The lineup has every version once, as it was handed in. In the reveal, a copy's parent is the very text that its author was sent to read.
- **One look.** A player gets only one look and hands in only one copy, even if they leave and come back. Nobody can skip the look, lengthen it or hand in during it. A text is only sent out to be copied during a look.
- **Secrets.** Only the people in a game are sent its screen. The proofs don't cover the random draws, so that the parents and the lineup's order can't be predicted is only tested.
  - Until a round's reveal, its screen tells nothing of the true tree, of whose each copy is, or of other people's trees. Nor does it tell anything of a parent or of another's text, except through the lineup and the words that you read during your own look.
  - During the copying, only the setter is sent each player's progress, and the number of copies by people who have left. A waiting player is sent the time until a desk is free, and Limits says what that can give away.
  - A reveal has only its own round's texts and trees, and a called-off round's screen has none.
  - No other request about a game gives away the true tree, a parent, a text or another's tree, by its reply, its refusal or what it saves. The exceptions are that ending the copying lines up the texts, and that the totals come from the revealed trees.
- **Who changes what.** Only the host chooses a setter, calls off a round or deletes a game. Only the chosen person starts a round, and only they end its copying and reveal. Only you change your tree, and not after the reveal. Nobody starts a game while they already host 1,000.
- **Rounds.** A round never goes back a phase, and the first can't be called off. Its passage, copies and lineup never change, and nothing of it does once it's revealed or called off. A request for one round changes no other, and joining, leaving or choosing a setter changes none. Deleting the game is the one exception.
- **Leaving.** Anyone can leave a game, apart from the host and the setter of a round that's being played. Nobody else can take you out, short of deleting the game.
  - A game always has its host, and the setter of a round that's being set or played. If the person who was chosen to set the next round leaves, that choice is withdrawn. Leaving changes no other game.
  - Until they join again, someone who has left is refused as a stranger is. They aren't sent the game's screen or totals, don't have it in their list, and can't be chosen as a setter.
  - It's only tested that they're off the lists of people and of possible setters, that they make room, and that they come back as the last to have joined.
- **Fair requests aren't refused.** A passage, a copy or a choice is saved as it was sent. That people can join is only tested.
  - A player gets their look if nobody else in the game is reading or writing. After it they can hand in until the copying ends, and can then choose any parent that makes no loop.
  - The setter can end the copying once there are two copies and everyone still in the game has handed in, and can reveal once those players are all done. That they can do either sooner is only tested.
  - Between rounds, and up to round 27, the host can choose anyone in the game or withdraw the choice, and the chosen person can start. The host can call off any round but the first until its reveal.
- **The standings.** The count of right parents is exact, and only the true tree gets them all. A finished tree is placed ahead of any with fewer right, or with as many and a higher score. Equals share a place, and if anyone finished, someone is first.
- **The totals.** From round 2 on, the people in a game are sent them, and nobody else is. Each person who is in the game now has one row, with their right parents in each revealed round and the sum of those. They've won a round just if they finished a tree and nobody finished a better one, even someone who has since left. Places go by points and then by wins, and the best row is first. The order of equals, and of the rounds, is only tested.

Three of these cover only the requests that are listed by hand in src/request_proofs/game_calls.stet: that other requests keep secrets, that one round's request changes no other, and that someone who has left is refused. A new request has to be added there.

The proofs take Stet's store and sign-in on trust, and say nothing of a request that panics or of how long one takes. Some rest on the saved tables agreeing with one another, as src/invariants.stet says. Every request is proved to keep them so, and rows that another release saved are checked at the start.

## What's only tested or checked
- **That only staff set another's name** is checked on every change.
- **What the lineup marks.** The way that's chosen for a version is proved to spell it and to have the fewest changes, whatever the weights. That it's the heaviest, that a link lists the same changes, and the rows that are built from it are tested against a model that tries every way.
- **That the lineup's order says nothing** is tested with 2, 3, 4 and 26 copies.
- **Other ways for a secret to leak,** such as the order of the turns or the accounts' calls. Searches play a game twice, changing only a parent, an author, a copy, a passage or a tree, and compare what every route sends. What people can still work out is under Limits.
- **That a text leaves the screen** when it's put away or its time is up, and that neither a slow reply nor a quick second press uses up the look. The proofs only cover what the server sends. test/slow_load.mjs opens the built server in Chromium during a look, with scripts that come late or never.
- **Which way texts, rows and arrows run, and how large a tree is drawn,** are checked in Chromium, and in no other browser.
- **That a half-written copy is kept, and only for its writer.** Drawn scenes reload, change tabs, games and accounts, and hand in. Keeping accounts apart on a device is left to Stet's storage.
- **That games saved before there were rounds still open.** test/saved_before_rounds.mjs starts the built server on that release's journal, which has a game in each phase, and plays on.
- **The rest,** including where the choice of a setter starts, who is admitted when, that a reveal stays on the screen, that a round's form says when it has started, the desks, the other limits, accounts, and all that the page draws. Scenes play the game as several people, with races, lost replies, outages and restarts, and test/largest_game.mjs and test/longest_game.mjs play a full round, and 27 of them, against the built server. test/game_with_leavers.mjs plays one with 52 copies.

## Finding your way
- share/ has what both sides use: words, edit distance, trees and standings.
- src/ is the server. Start at state.stet for the data, rules.stet for how it may change, invariants.stet for how its tables agree, and access.stet for who may see it. facts.stet reads the saved rows for claims. overview.stet is the query behind a round's screen, rounds.stet leads from one round to the next, and totals.stet adds them up. secrecy.stet and secrecy_of_calls.stet prove that secrets are kept, rounds_apart.stet that no call strays into another round, and outsiders.stet that those who aren't in a game are kept out.
- site/ is the page, which starts in site/src/app.stet.

The page uses Stet's look, data table, zoomable, tabs, dialogs, toasts and tooltips. Four parts that might have fit are left out. extra/diff_view compares two texts by its own diff, where the lineup has every version and has to mark just the changes that are scored. extra/data_table has the standings and the totals but not the lineup, whose columns are words that mustn't be sorted or turned into cards. extra/tree_view draws a folding outline, with no place for a number on each link. drafts.Autosave gives each tab a draft of its own, has messages for it and by default keeps it through a sign-out, so a half-written copy is in a storage slot instead.

## Accounts
Anyone can create an account, with a code that's mailed to their address, unless share/joining.stet says otherwise. So the built server starts with no settings, but nobody can sign up until it has the mail settings below. Among friends, `SMTP=log` prints each mail instead. Staff can invite members and disable them. Admins give roles, and can demote or disable each other. Neither has any way into a game.

## Putting it online
Stet's pages are experimental, and `stet doc KNOWN.pages` lists their known bugs.

For a hosting service, run `stet release --verify --target x86_64-linux-gnu` and then `stet deploy docker`, which adds a Dockerfile and out/backup. Ship everything in out/, and give it these settings. `stet doc DEPLOY BACKUPS` has the rest. Back up before you upgrade from a release that had no rounds, since that one can't read the data afterward. Nor can a release from before people could leave a game, once somebody has.
- HOST=0.0.0.0 serves other machines, and PORT is 8080 by default. HOSTS lists the names that people call it by, separated by commas, such as notes.example.com or a router's nas.lan or nas.fritz.box. The server refuses any other, apart from an address or a local name such as localhost.
- STET_BEHIND_PROXY=https says that a proxy in front of it handles TLS. With no proxy, as on a local network, set it to `none`. Passwords and cookies then travel unencrypted.
- DATA is the folder that it saves in, which has to be on a disk that lasts. After the first start, set DATA_THERE=1, so that it won't start empty if that disk is missing. Back it up with `out/backup --from FOLDER --to NEW_FOLDER`, and never with cp.
- ADMIN_EMAIL and ADMIN_PASSWORD add an admin. Use an address that's yours, since its mail can reset the password. If no admin can sign in, a new address adds another.
- SMTP is the mail relay's HOST:PORT, and SMTP_LOGIN is user:password@HOST if it needs a login. MAIL_FROM is the sender's address, and SITE_URL is where a mail's links lead.
