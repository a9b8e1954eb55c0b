# Notes

## Open questions
There are none.

## Rules that must always hold
Who may do what:
- A visitor can only sign in, create an account, reset a password and try the practice puzzle.
- Anyone who is signed in can host a game, or join one whose code they have. The code alone shows only the game's title and its host's name.
- Only the people in a game can see anything else of it. Staff and admins look after accounts, and have no way into a game.
- Only the host chooses a setter, calls off a round or deletes the game. Only the chosen person starts a round, and the choice is withdrawn if they leave.
- Only a round's setter can end its copying or reveal its true tree. Everyone else is a player in it, even the host, and sees only what a player sees.

Leaving:
- Only you can take yourself out of a game. A game always has its host, and a round that's being played always has its setter.
- Until they join again, someone who has left can do nothing else in the game, and sees only what the code alone shows.
- Leaving and joining again change nothing in any round, or in another game. So they give no second look, and take away no copy, parent or tree.

Rounds:
- A game has 1 to 27 rounds, and the host sets the first. A round starts only once the one before is revealed or called off.
- A round goes from copying to guessing to the reveal, and never back. Any but the first can be called off before its reveal.
- Nothing done for one round changes another. A look, copy, draft, choice or press belongs to the round that it was made for, however late it arrives.
- A round that's revealed or called off never changes, until its game is deleted.
- None of a called-off round's texts, parents or trees is shown again, and it gives no points.
- A total is exactly the sum of that person's points in the revealed rounds, and the table tells nothing of any other round.

Copying, in each round:
- Each player gets one look, at the original or at a copy that was handed in earlier. Once it's over, it never comes back. A text that's put away offline stays away in that browser, and on the player's other devices once the page has reached the server.
- A quick second press never costs a player their look.
- Once a look's time is up, its text is gone. It's on a screen only while its clock is running there.
- A player hands in one copy, after their look and before the copying ends. The setter makes none.
- Nobody can change the passage, or a copy that's been handed in.
- A turn never goes back or skips its look, and it's handed in just when its copy is saved.
- Each copy has exactly one parent, which never changes. It's the text that its author was shown, and the one that the reveal names.
- Nobody but its writer sees a draft, and it's never handed in by itself.
- Until the copying ends, the setter sees only the passage, and a player only what they're shown and what they wrote.

Guessing, in each round:
- Every version is lined up once, as it was handed in. They're without names, in an order that says nothing of when they were made.
- Each row of the lineup spells its version, and marks exactly the fewest changes.
- Every change and every row of the lineup reads the way that it was written.
- The marks depend only on the lined-up texts, never on who copied whom.
- Nobody is told any copy's parent or author, or anyone else's tree, until the reveal. That includes the setter and the copyist, though a player may work out their own parent.
- A proposed tree never has a loop, and any parent that wouldn't make one may be chosen.
- A tree's score is exactly the fewest word insertions, deletions and replacements needed along all its links.
- Only you can change your tree, and nobody can after the reveal.

## Other rules
- A passage has 5 to 80 words, and a copy 1 to 120, and neither can be over 4,000 bytes. A look lasts 10 to 120 seconds, as the setter chooses.
- The suggested passages are public, and the setter is told so while the passage field has the words of one. Other capitals or punctuation leave the warning, and any change of a word removes it.
- A word is a run of letters and numerals. Capitals and punctuation don't count, so "Don't" is "dont", "well-known" is "well known" and "1,000" is "1000". Accents do count, and so does a decimal mark: "3.5" is "3,5" but not "35", and "1.000" isn't a thousand. Symbols such as &, £, % and a minus sign are taken for punctuation.
- A look's clock starts when the server hears, and nothing stops it. A reload during the look shows the same text with the clock still running. Until the page has its scripts and has asked how long is left, it only says that it's loading, and that time comes out of the look.
- For two seconds after the text appears on a screen, even after a reload, "I have it. Put it away" is unavailable. A press that begins in that time doesn't count, however long it's held. The look still ends on time.
- Each person can host 1,000 games, and then has to delete one to start another. A game counts once, however many rounds it has. Games that they've only joined or set a round of don't count, and no game expires.
- A game has room for 27 people at a time, and those who have left don't count. A round has no limit on its copies, since newcomers take the room of those who leave. They're lettered from A to Z, and then AA, AB and so on.
- The code admits people while a round is being set or played. Otherwise it says "That game is over", as it does again if the choice of a setter is withdrawn. Whoever got in stays, has no points yet, and can read the earlier reveals.
- Someone who has left is off the list of people, the choice of setters and the totals, and nobody waits for them. Their desk is free at once, and they don't count as unfinished or in "Players done".
- A copy stays when its writer leaves. It can be a parent, has a desk, counts toward the two that are needed and is named at the reveal. The setter is told how many such copies there are.
- A tree stays in its round's standings when its proposer leaves, even before the reveal. So someone who has left can win that round, and their win passes to nobody else.
- Someone who joins again counts as the last to have joined. They have their turn, draft, tree, points and rounds started as they left them, and a look's clock has kept running meanwhile.
- A parent is drawn at random, and newer copies are likelier, so that mistakes get handed down.
- There's one desk for each version so far, and a player waits for a free one. Otherwise a group that started together would all copy the original. A desk is freed two minutes after its look ends, but a slow player can still hand in.
- Only the setter sees who has copied so far. A waiting player sees whether a desk is free and how soon one will be, but not who is at one.
- A half-written copy, or draft, belongs to one person in one round. It's kept in their browser, the same in every tab, and is back in its field after a reload or a visit elsewhere. It's dropped when they hand in or sign out, or when their page finds that the round's copying has ended or been called off. A browser that can't store anything keeps it only until a reload. If a hand-in is refused because its round has moved on or been called off, a notice quotes the unsaved words to their writer, in that tab alone.
- The copying can't end with fewer than two copies. A copy that isn't handed in by then is left out.
- Of a version's shortest ways from the text that it's compared with, the lineup marks the one whose changes weigh most in total. A change's weight is the number of versions that have that same change, at the same place, in at least one of their own shortest ways. A word that's added twice at one place is two changes of that weight.
- If ways still tie, then at the first step where they differ, keeping a word comes first, then leaving one out, adding one and replacing one.
- The changes that are listed for a link, while guessing and at the reveal, are those that the lineup marks when it's compared with that parent.
- A passage or a copy, shown or being typed, runs in the direction of its own first letter, or left to right if it has none. "Lined up" runs in the original's direction, whichever version it's compared with. In any script, a change has its old word on the left and an arrow to the new one.
- Everyone in the game may propose a tree, including the setter and anyone who made no copy.
- A drawing of a tree uses all of its card's width before it shrinks, and is never larger in scale than a small tree. A wide one has zoom buttons.
- Each choice of a parent is saved at once. "I'm done" only tells the others, and a later change takes it back.
- A tree that gives every copy a parent is ranked at the reveal. An unfinished one is shown, with no score and no place.
- The standings go by how many parents are right, and the lower score breaks a tie. The setter competes like anyone else.
- A parent is right only if it's the very one, even if another version has the same words.
- Ending the copying, or revealing, is refused if more players are unfinished than the setter's screen showed.
- The choice of a setter starts at whoever has started the fewest rounds, and of those, whoever joined first. Round 1 and a round that was called off both count as started. The host can change or withdraw the choice until the round starts.
- A round has no number until it starts, so a withdrawn choice uses up none of the 27. One that's called off keeps its number.
- A game's link opens its newest round, and so does reloading it. Someone who is reading a reveal or the totals stays there, and is offered the newest round. Anyone else on the game's screen is taken to it.
- Once a round has started from anywhere else, even on the setter's other device, its form says so and offers the newest round in place of its own button. What was typed there stays.
- A person gets a point for each right parent in a revealed round, even if their tree was unfinished. They get a dash just if they aren't in that round's standings, so a tree whose choices were all taken back gets 0.
- A round is won by whoever is first in its own standings, so an unfinished tree never wins, and a shared win counts for each.
- The totals can be seen once round 2 has started. More points come first, and then more rounds won. Places are among those who are in the game. Equals share a place, and are listed in the order that they joined.
- "Your games" has a game once, with the number and phase of its newest round that has started.
- Deleting a game deletes every round, for everyone.
