# Notes

## Open questions about the spec
- **What happens to accepted words when the sound changes are edited?** They might leave no order at all. We keep each answer, oldest first, as long as some order still fits, and *set aside* the rest. Accepted answers go before any that were already set aside. The author is warned before she saves. An answer that was set aside comes back at the next edit after which it fits, even a rename, and she isn't told. Taking back the answer that it clashed with doesn't bring it back. It could instead wait until she chooses it again.
- **Which word "best divides" the orders?** We take the one that leaves the fewest orders if she picks its commonest form. A tie goes to the word with more forms, and then to the one that was added first.
- **Is a suggested word asked about at once?** No. It's her language, so it waits until the author adds it.
- **May she accept a word that all the orders agree on?** Yes, from that word's own page, so that she's warned if an edit would alter it. The app never asks about such a word.
- **Should an accent that a change adds join its letter?** It stays a sound of its own, so after *tan becomes tã by a loose tilde, "ã becomes o" doesn't apply and "a becomes e" gives tẽ. Likewise, "sh becomes x" misses an s and an h that have come together. Reading the word afresh after each change would match what she sees, but would set aside some saved answers. For now she can write "an becomes ã".
- **How much of the server may one account use?** Anyone can join, and there's no quota on work. The costliest language that we could build takes half a second for each read or save, and other people's saves wait meanwhile. A home screen pays that for each such language on it. Joining by invitation only, or a quota, would limit that.
- **Should two people be able to share a name?** They can, and an author sees no addresses. So someone who has her link can join as a second "Bo", and rule 8 only holds of accounts. She could instead approve each newcomer.

## Rules that always hold
1. Every remaining order reproduces every accepted word exactly, and no order that does so is dropped.
2. At least one order always remains.
3. A word is asked about only if the remaining orders disagree on it.
4. Only the author can choose a form, declare a word irregular, or change anything else in her language.
5. A choice from a screen that shows outdated sound changes is refused, even if they have since been changed back.
6. A language has at most five sound changes.
7. Nobody sees a language but its author and its collaborators.
8. Nobody is made a collaborator by someone else, and nobody suggests a word in another's name.

| Who | May see | May do |
|-|-|-|
| A visitor | The sign-in page | Create an account |
| Anyone signed in | A language's name and author, if they have its invitation link | Start a language or a copy of the sample, and join by a link |
| A collaborator | All of that language but its invitation link | Suggest words, withdraw their own suggestions, and leave |
| The author | All of her language | Edit it, answer, add or decline suggestions, invite and remove collaborators, and delete it |
| Staff and admins | Accounts, and no more of any language than others do | Invite and disable accounts. Admins give roles |

## Other rules
- A word has up to 24 letters, apostrophes and hyphens. It's saved in small letters and without its asterisk, and accents and apostrophes count as the same however they were typed. An accent counts toward the 24 if Unicode has no single character for it and its letter.
- Characters that can't be seen are dropped from a new word, and refused in a change.
- A change that would take a word past 60 sounds leaves that word alone.
- A sound that a change writes has at most 8 letters and accents. A saved change that would now be refused goes on working until it's edited, and doesn't block an edit of the classes.
- An author has up to 30 languages, each with up to 200 words and 12 classes. No two of a language's words share a spelling, and no two of its sound changes share a name.
- If one line of a list of new words is refused, none of them is added. In a line with a tab, all that's before the first tab has to be the word.
- A class can't be removed or resized if that would break a sound change.
- Editing a class or renaming a change outdates a screen too. Adding a word doesn't.
- A word has one answer, which has to be taken back before it gets another, unless it was set aside. An irregular word rules out no order.
- A language has one invitation link, which works for up to 20 collaborators until the author turns it off. Removing a collaborator turns it off too.
- Each collaborator has up to 10 suggestions listed. A declined one stays until its maker withdraws it, and the author can still add it. Someone's suggestions go when they leave, but the words that were added stay.
- Where two of a change's sounds could match at one place, the longer wins.
- Escape or a click outside a dialog asks before it discards typing. Cancel doesn't ask.
