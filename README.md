# The Copyists' Family Tree

This is a web app for a relay game, which three to 27 people play together. They copy a short passage from memory, each from the original or from someone's earlier copy. Then they work out who copied whom, from the mistakes that were handed down.

## Running it and playing
The app is written in Stet, so you need the `stet` command. Run this in the project's folder, and open http://127.0.0.1:8080 once it says that it's listening.

    stet run

It saves its accounts and games in the folder data. It sends no mail, and prints each one in the terminal instead. To try the game without an account, press "Try a practice puzzle".

### How a game goes
A host starts a game and gives the others its code. Each round has a setter, who gives the passage, and everyone else is a player in it. The host sets the first round.

1. **The players copy.** Each gets one timed look at the original or at an earlier copy, isn't told which, and types it from memory.
2. **Everyone traces the tree.** When the setter ends the copying, the versions are lined up without names, and their differences are marked. Each person builds a family tree by giving every copy a parent, which is the version that they think it came from.
3. **The setter reveals the true tree.** Whoever has the most parents right wins, and the lower score breaks a tie. A tree's score is the fewest words that have to be added, left out or replaced along all its links.

The host can then choose a setter for another round, up to 27 in all. From round 2 on, the app shows everyone's totals, with a point for each right parent, and rounds won break a tie. People can leave a game, and come back with its code while a round is being set or played. NOTES.md has the finer rules.

### A round by yourself
You can play a host and two players in one browser window, by signing in as each in turn.

1. Press "Create an account". Enter the email `hal@example.com`, the name `hal` and the password `goose-quill-42`, and press "Join".
2. Look in the terminal for "Your code to join". The line below it has a code such as `j94q-28vv-q5bc`. Enter the code that you were given, and press "Join" again.
3. Press "Host a game". Name the game `Friday`, enter the passage `the old grey goose ate maps`, and press "Start the game". Note the game's code, under "Join with the code", and press "Sign out".
4. Create an account for `ann` in the same way, with the email `ann@example.com`. Enter the game's code under "Be a copyist", and press "Join".
5. Press "Show me the text", and after two seconds press "I have it. Put it away". Type `the old gray fat goose ate maps`, press "Hand in my copy", and sign out.
6. Repeat steps 4 and 5 for `bo`, with the email `bo@example.com`. Whichever text he's shown, hand in `the old gray goose ate maps`.
7. Sign in as `hal@example.com`, open "Friday", and press "End the copying". The two copies appear as A and B, in a random order.
8. Under "Your tree", choose "the original" as the parent of both A and B. In a narrow window, press "Build your tree" first. The tree shows "Score 3", since Ann's copy is two changes from the original and Bo's is one.
9. Press "Reveal the true tree", and then "Reveal it". The screen says "hal wins", and his tree and the true one both have a score of 3.

The app chose at random what Bo read. Hal has 2 of 2 parents right if it was the original, and 1 of 2 if it was Ann's copy. The true score is 3 either way, since Bo's copy is one change from each.

## What is proved
`stet prove` proves these rules for every round. Apart from the one on marking a version, they are about what the server saves and sends.

**Scores and trees**
- A tree's score is exactly the fewest word insertions, deletions and replacements along its links.
- No version is its own ancestor, in a proposed tree or in the true one.
- The lineup has every version once, as it was handed in. The changes that are chosen to mark a version do spell it, and are as few as possible.
- The reveal has each saved tree once, under its proposer's name. It gives the score of each finished tree, and of the true one.
- The count of right parents is exact, and only the true tree gets them all.
- A finished tree is placed ahead of any with fewer parents right, or with as many and a higher score. Equals share a place, and if anyone finished, someone is first.

**Copying**
- A player gets only one look and hands in only one copy, even if they leave and come back. Nobody can skip the look, lengthen it or hand in during it.
- A text is only sent out to be copied during a look.
- Each copy has one parent, which was handed in earlier and never changes. In the reveal, that parent is the very text that its author was sent to read.

**Secrets**
- Only the people in a game are sent its screen.
- Until a round's reveal, its screen tells nothing of the true tree, of whose each copy is, or of other people's trees. It tells nothing of a parent or of another's text either, except through the lineup and the words that you read during your own look.
- During the copying, only the setter is sent each player's progress, and the number of copies by people who have left.
- A reveal has only its own round's texts and trees, and a called-off round's screen has none.
- No other request about a game gives away the true tree, a parent, a text or another's tree, by its reply, its refusal or what it saves. The exceptions are that ending the copying lines up the texts, and that the totals come from the revealed trees.

**Who can change what**
- Only the host chooses a setter, calls off a round or deletes a game. Only the chosen person starts a round, and only they end its copying and reveal its tree.
- Only you change your tree, and nobody does after the reveal.
- Nobody starts a game while they already host 1,000.
- A round never goes back a phase, and the first can't be called off. Its passage, copies and lineup never change, and nothing of it does once it's revealed or called off, unless the game is deleted.
- A request for one round changes no other. Joining, leaving and choosing a setter change no round at all.

**Leaving**
- Anyone can leave a game, apart from the host and the setter of a round that's being played. Nobody else can take you out, short of deleting the game, and leaving changes no other game.
- A game always has its host, and the setter of a round that's being set or played. If the person who was chosen to set the next round leaves, that choice is withdrawn.
- Someone who has left is refused as a stranger is, until they join again. They aren't sent the game's screen or totals, don't have it in their list, and can't be chosen as a setter.

**Fair requests**
- A passage, a copy or a choice of parent is saved as it was sent.
- A player gets their look if nobody else in the game is reading or writing. After it they can hand in until the copying ends, and can then choose any parent that makes no loop.
- The setter can end the copying once there are two copies and everyone still in the game has handed in. They can reveal once those players are all done.
- Between rounds, and up to round 27, the host can choose anyone in the game or withdraw the choice, and the chosen person can start. The host can call off any round but the first until its reveal.

**Totals**
- From round 2 on, the people in a game are sent its totals, and nobody else is.
- Each person who is in the game now has one row, with their right parents in each revealed round and the sum of those.
- They have won a round just if they finished a tree and nobody finished a better one, even someone who has since left.
- Places go by points and then by wins, and the best row is first.

The proofs take Stet's store and sign-in on trust, and say nothing of a request that panics or of how long one takes. Some rest on the saved tables agreeing with one another, which every request is proved to keep true. Three cover just the requests that are listed in src/request_proofs/game_calls.stet. Those are that other requests keep secrets, that one round's request changes no other, and that someone who has left is refused.

## What is only tested
`stet test` runs the tests, and `stet test --scripts` also plays games against the built server. They need Node 22.15 or later, and some need Chromium. Most play the game as several people, with races, lost replies, outages and restarts.

**The rest of what the page does is only tested,** including these things.
- It shows the right scores as a tree is built, and sends each press for the right round.
- A text leaves the screen when it's put away or its time is up, even if the page's scripts come late or never. Neither a slow reply nor a quick second press uses up a look.
- A half-written copy is kept, and only for its writer. Keeping accounts apart on a device is left to Stet's storage.
- Texts, rows and arrows run the right way, and trees are drawn at the right size. These are tested in Chromium, and in no other browser.
- Of several shortest ways to mark a version, the lineup picks the one that NOTES.md describes, and a link lists the same changes. These and the lineup's rows are compared with a model that tries every way.

**On the server, these are only tested.**
- A text is divided into the right words, and two words are the same when they should be. Limits has the cases where they aren't.
- The parents are drawn at random, and the lineup's order says nothing of when the copies were made.
- A secret doesn't leak in some other way, such as by the order of the turns or the calls about accounts. Searches play a game twice, changing only one secret, and compare what every route sends.
- People can join while the code admits them, and wait for a desk only while none is free.
- Someone who has left is off the lists of people and of possible setters, makes room for another, and comes back as the last to have joined.
- The setter can end the copying, or reveal, before everyone has finished.
- The choice of a setter starts at the right person, and the totals list equals and rounds in the right order.
- Accounts work, and so do the limits on texts, on a look's length and on the number of people.
- Games that were saved before there were rounds still open, and so do the drafts and put-away texts that a browser has stored.

**Some rules are checked as the server runs.** Each true tree is checked for a loop or a missing parent as it's built, and that it always passes is only tested. Every change is checked so that only staff set another's name. The rows that another release saved are checked at the start, to see that they agree with one another.

## Limits
**Running a game**
- A round waits for its setter, and a game for its host. Only the setter can move a round on, and only the host can choose the next setter. Nobody can be removed from a game.
- Round 1 has no way out but deleting the game, if it can't get two copies.
- Two people can have the same name, and a disabled account stays in its games.

**The look**
- A bad connection costs a few seconds of a look, and an outage or a slow reload can cost all of it. A page starts its clock when the server's reply arrives, so the text can stay past the look's end for as long as that reply took.
- A text that's put away offline can come back on another device for the rest of its look, if its reader leaves and joins again.
- No app can stop a photograph or a second account. Anyone can read the eight suggested passages, even while writing a copy, so only a setter's own passage is secret.

**What people can work out**
- Whoever looks before any copy is in reads the original, and may know it. A waiting player is told how soon a desk will be free, so one who was there from the start and never had to wait knows that they're first. So does the only player in a round, and so may one who watches the only desk's time run out.
- A player knows their own copy in the lineup, and may recognize the text that they read. With two players, each also knows who wrote the other copy.
- If a desk comes free just as someone leaves the game, those who are waiting can guess that it was theirs.
- A setter who watches sees the order of the turns, though not which copy is whose, and can still win.

**Words and how they're shown**
- The Turkish İ/i and I/ı count as changes, and ".5" is the same word as "5". "U.S." isn't "US", "0,125" isn't "0.125", and the apostrophe U+02BC isn't the plain one.
- Languages that are written without spaces won't play well.
- Verse loses its line breaks, and the six colors for shared mistakes are reused.
- Some inherited mistakes go unmarked as shared. Where several ways to mark a version are equally short, the lineup picks the one that has most in common with the other versions. That may not be what happened, and what happened may not be a shortest way at all.
- A text runs in the direction of its first letter, so a Hebrew passage that opens with an English word runs left to right. "Lined up" puts all words in the original's direction, so a phrase or a copy that runs the other way is easier to read in "One by one". A notice that quotes unsaved words runs left to right.

**Size and speed**
- Many accounts can fill the server. Each can host 1,000 games of 27 rounds, which never expire, and anyone can make more accounts.
- A round has no limit on its copies, since those of people who leave stay, and newcomers take their room. With the longest texts and a tree from every copyist, each person's reveal takes the server about 0.2 seconds for 52 copies, and 6 for 260.
- The totals are worked out each time that they're asked for. If 27 different trees tie in all of 27 rounds of the longest texts, that takes most of a second for each person.

## Settings
Anyone can create an account, with a code that's mailed to their address, unless share/joining.stet says otherwise. Staff can invite members and disable them. Admins give roles, and can demote or disable each other. Neither has any way into a game.

To put the app on a hosting service, run `stet release --verify --target x86_64-linux-gnu` and then `stet deploy docker`, which adds a Dockerfile and out/backup. Stet's web pages are still experimental. Ship everything in out/, and give it these environment variables.
- HOST=0.0.0.0 serves other machines, and PORT is 8080 by default. HOSTS lists the names that people call it by, separated by commas, such as notes.example.com or a router's nas.lan or nas.fritz.box. The server refuses any other, apart from an address or a local name such as localhost.
- STET_BEHIND_PROXY=https says that a proxy in front of it handles TLS. With no proxy, as on a local network, set it to `none`. Passwords and cookies then travel unencrypted.
- DATA is the folder that it saves in, which has to be on a disk that lasts. After the first start, set DATA_THERE=1, so that it won't start empty if that disk is missing.
- ADMIN_EMAIL and ADMIN_PASSWORD add an admin. Use an address that's yours, since its mail can reset the password. If no admin can sign in, a new address adds another.
- SMTP is the mail relay's HOST:PORT, and SMTP_LOGIN is user:password@HOST if it needs a login. MAIL_FROM is the sender's address, and SITE_URL is where a mail's links lead. A release starts without these, but nobody can sign up until it has them. Among friends, `SMTP=log` prints each mail instead.

Back up the data with `out/backup --from FOLDER --to NEW_FOLDER`, and never with cp. Do that before you upgrade from a release that had no rounds, since that one can't read the data afterward. Nor can a release from before people could leave a game, once somebody has.
