# Notes

## Rules that must always hold
Who may do what:
- A visitor can only sign in, create an account, reset a password and try the practice puzzle.
- Anyone who is signed in can host a game, or join one whose code they have. Only the people in a game can act in it, or see more of it than its title and its host's name. Staff and admins look after accounts, and have no way into a game.
- Only the host chooses a setter, calls off a round or deletes the game, which deletes every round for everyone.
- Only the chosen person starts a round, and only that setter ends its copying or reveals its true tree. Everyone else is a player in it, even the host, and sees only what a player sees.
- Only you can take yourself out of a game, and you're then a stranger to it until you join again. A game always has its host, and the setter of a round that's being set or played, so the choice of a setter is withdrawn if they leave. Leaving and joining again give no second look, and take no turn, copy, parent or tree out of any round or game.

Rounds:
- A game has 1 to 27 rounds, and the host sets the first. A round starts only once the one before is revealed or called off.
- A round goes from copying to guessing to the reveal, and never back. Any but the first can be called off before its reveal. It then gives no points, and none of its texts, parents or trees is shown again.
- A passage, a copy and its parent never change once they're saved, and nothing of a round does once it's revealed or called off. Only deleting the game removes them.
- Nothing done for one round changes another. A look, copy, draft, choice or press belongs to the round that it was made for, however late it arrives.
- A total is exactly the sum of that person's points in the revealed rounds, and the table tells nothing of any other round.

Copying, in each round:
- Each player gets one look, at the original or at a copy that was handed in earlier, and a quick second press never costs them it. The text is on a screen only while the look's clock is running there, and never comes back once it's put away or its time is up. If it's put away offline, it stays away in that browser, and on the player's other devices once the page has reached the server.
- A turn goes from the look to one copy, which is handed in just when it's saved, and before the copying ends. It never goes back or skips its look. The setter makes no copy.
- Each copy has exactly one parent. It's the text that its author was shown, and the one that the reveal names.
- Nobody but its writer sees a draft, and it's never handed in by itself.
- Until the copying ends, the setter sees only the passage, and a player only what they're shown and what they wrote.

Guessing, in each round:
- Every version is lined up once, as it was handed in. They're without names, in an order that says nothing of when they were made.
- Each row of the lineup spells its version, and marks exactly the fewest changes. The marks depend only on the lined-up texts, never on who copied whom.
- Every change and every row of the lineup reads the way that it was written.
- Nobody is told any copy's parent or author, or anyone else's tree, until the reveal. That includes the setter and the copyist, though a player may work out their own parent.
- Only you can change your tree. It never has a loop, and you may choose any parent that wouldn't make one.
- A tree's score is exactly the fewest word insertions, deletions and replacements needed along all its links.

## Other rules
Games and their people:
- A game's name has up to 60 characters.
- A game counts once toward its host's 1,000, however many rounds it has, and games that they've only joined or set a round of don't count. At the limit, they have to delete one to start another.
- The code admits people while a round is being set or played. Otherwise it says "That game is over", as it does again if the choice of a setter is withdrawn. Whoever got in stays, has no points yet, and can read the earlier reveals.
- Someone who has left is off the list of people and the choice of setters, and frees their desk and their room in the game at once. Nobody waits for them, so they don't count as unfinished or in "Players done". Their copy and their tree count like anyone's, under their name. If they join again, they count as the last to have joined, and have their turn, draft, tree, points and rounds started back.
- "Your games" has a game once, with the number and phase of its newest round that has started.

Setting a round:
- The choice of a setter starts at whoever has started the fewest rounds, and of those, whoever joined first. Round 1 and a round that was called off both count as started.
- A round has no number until it starts, so a withdrawn choice uses up none of the 27. One that's called off keeps its number.
- A passage has 5 to 80 words, and a copy 1 to 120, and neither can be over 4,000 bytes. A look lasts 10 to 120 seconds, as the setter chooses.
- The setter is warned that the suggested passages are public while the passage field has the words of one. Other capitals or punctuation leave the warning, and any change of a word removes it.
- Once a round has started from anywhere else, even on the setter's other device, its form says so and offers the newest round in place of its own button. What was typed there stays.
- A game's link opens its newest round, and so does reloading it. Someone who is reading a reveal or the totals stays there, and is offered the newest round. Anyone else on the game's screen is taken to it.

Copying:
- A look's clock starts when the server hears, and nothing stops it, not even leaving the game. A screen that opens during the look says that it's loading until it has asked how long is left, and then shows the same text for the rest of the time. For two seconds after the text appears on any screen, "I have it. Put it away" is unavailable, and a press that begins then doesn't count, however long it's held.
- A parent is drawn at random, and newer copies are likelier, so that mistakes get handed down.
- There's one desk for each version so far, and a player waits for a free one. Otherwise a group that started together would all copy the original. A desk is freed two minutes after its look ends, but a slow player can still hand in.
- A half-written copy, or draft, is kept in its writer's browser, the same in every tab, and is back in its field after a reload or a visit elsewhere. It's dropped when they hand in or sign out, or when their page finds that the round's copying has ended or been called off. A browser that can't store anything keeps it only until a reload. If a hand-in is refused because its round has moved on or been called off, a notice quotes the unsaved words to their writer, in that tab alone.
- The copying can't end with fewer than two copies, and a copy that isn't handed in by then is left out. Ending it, or revealing, is refused if more players are unfinished than the setter's screen showed.

Words and the lineup:
- A word is a run of letters and numerals. Capitals and punctuation don't count, so "Don't" is "dont", "well-known" is "well known" and "1,000" is "1000". Accents do count, and so does a decimal mark: "3.5" is "3,5" but not "35", and "1.000" isn't a thousand. Symbols such as &, £, % and a minus sign are taken for punctuation.
- The copies are lettered from A to Z, and then AA, AB and so on.
- Of a version's shortest ways from the text that it's compared with, the lineup marks the one whose changes weigh most in total, and a link to that parent lists the same changes. A change's weight is the number of versions that have that same change, at the same place, in at least one of their own shortest ways. A word that's added twice at one place is two changes of that weight. If ways still tie, then at the first step where they differ, keeping a word comes first, then leaving one out, adding one and replacing one.
- A text with no letter runs left to right. In any script, a change has its old word on the left and an arrow to the new one.

Trees and points:
- Everyone in the game may propose a tree, including the setter and anyone who made no copy. Each choice of a parent is saved at once. "I'm done" only tells the others, and a later change takes it back.
- A drawing of a tree uses all of its card's width before it shrinks, and is never larger in scale than a small tree. A wide one has zoom buttons.
- A parent is right only if it's the very one, even if another version has the same words.
- A tree that doesn't give every copy a parent is shown at the reveal with no score and no place, but its right parents still give points. The totals have a dash just for someone who isn't in that round's standings, so a tree whose choices were all taken back gets 0.
- Equals in the totals share a place, and are listed in the order that they joined.
