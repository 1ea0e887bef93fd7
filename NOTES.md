# Notes

## Open questions about the spec
1. Does a ʼ or ʻ in a change's name, or in a suggestion that's waiting, make a saved language keep those apart from '? We say not, since neither decides any form, and nor does one in a meaning or an answer.

## Rules that always hold
1. Every remaining order reproduces every accepted word exactly, and no order that does so is dropped.
2. At least one order always remains.
3. A word is asked about only if the remaining orders disagree on it.
4. Only the author can choose a form, declare a word irregular, or change anything else in her language.
5. A choice from a screen that shows outdated sound changes is refused, even if they have since been changed back.
6. A language has at most five sound changes.
7. Nobody sees a language but its author and its collaborators.
8. No account is made a collaborator by another, and none suggests a word as another. This is about accounts and not names, which two people may share.
9. An edit made from an up-to-date screen sets aside and brings back exactly the answers that the author was told it would.
10. Renaming a change alters no answer and no remaining order.
11. Every language that's already saved opens with the same forms, answers and orders as before.
12. With stress on, after every step of every order, a form that has a vowel has exactly one stressed sound, which is a vowel.
13. With stress off, every form, answer and order is what it was before the app had stress. Stress is off until the author picks a pattern.
14. With stress on, class V exists, and no class or change contains ˈ. With it off, no change has a condition or is a shift. An edit that would break this is refused, naming what's in the way.
15. If any line of a list of new words is refused, no word and no answer from that list is saved.
16. A line with no arrow straight after its word is read as it was before lines had arrows, and no saved meaning is read afresh.
17. A line with an arrow straight after its word is either refused or accepts its form, whichever arrow it has. It's refused from a screen that shows outdated sound changes.
18. A language that has no ʼ or ʻ in a word, class or change reads both as ', and never gets one there.
19. A preview never describes a change other than the one that's typed.

| Who | May see | May do |
|-|-|-|
| A visitor | The sign-in page | Create an account |
| Anyone signed in | A language's name and author, if they have its invitation link | Start a language or a copy of the sample, and join by a link |
| A collaborator | All of that language but its invitation link | Suggest words, withdraw their own suggestions, and leave |
| The author | All of her language | Edit it, answer, add or decline suggestions, invite and remove collaborators, and delete it |
| Staff and admins | Accounts, and no more of any language than others do | Invite and disable accounts. Admins give roles |

## Other rules
- The best word to ask about leaves the fewest orders if the author picks its commonest form. A tie goes to the word with more forms, and then to the one that was added first.
- She may accept a word that all the orders agree on, from that word's own page.
- A suggested word isn't asked about until she adds it.
- After any edit of the sound changes, classes or stress setting but a rename, each chosen form is kept as long as some order still fits, and the rest are *set aside*. Accepted answers go first, oldest first, and then those that were set aside, which come back if they fit. Taking back an answer brings no other back.
- Before she adds, edits or removes a change, edits the classes or alters the stress setting, she's told each word and form that would be set aside or come back.
- Sounds that a change brings together stay two sounds. README.md says how a history shows that with a dot. The line of forms under a choice has the dot too, except in its last form, which is the modern one.
- An accent with no letter before it is refused in a change, a class, and a new or suggested word. An apostrophe, a hyphen or ˈ isn't a letter here. What was saved with one gives the same forms, and blocks no other edit, but such a suggestion can't be added to the words.
- If a change is renamed or removed while its editor is open, the editor keeps her typing, and Save is refused. So does the editor of a word's meaning, if the word is removed.
- Anyone may join, and there's no quota on an account's work.
- A word has up to 24 letters, apostrophes and hyphens. It's saved in small letters and without its asterisk, and accents count as the same however they were typed. So do apostrophes, with the exception that README.md gives. An accent counts toward the 24 if Unicode has no single character for it and its letter, and so does each ˈ.
- A class or a change that's typed with ʼ or ʻ is saved with ', unless its language keeps those apart. A suggestion that was saved with one is shown and added as its language now reads it.
- A chosen form that has ʼ or ʻ is never respelled. If she retypes its language's last one as ', that answer is set aside, and she has to choose again.
- In a new or suggested word, ^ is saved as ˈ, even with stress off. The form that she gives an irregular word is kept as she typed it.
- Characters that can't be seen are dropped from a new word, and refused in a change.
- A change that would take a word past 60 sounds leaves that word alone.
- Sound, Becomes, After and Before each take up to 40 characters. While any is longer, the preview names each such field and the limit, and shows nothing else. Save is refused.
- A sound that a change writes has at most 8 letters and accents.
- A saved change that would now be refused goes on working, can be renamed, and doesn't block an edit of the classes. Any other edit of it has to mend it.
- An author has up to 30 languages, each with up to 200 words and 12 classes. No two of a language's words share a spelling, and no two of its sound changes share a name.
- In a list of new words, all that's before a line's first tab has to be the word, or the word, an arrow and a form. So "taki > tach reed", a tab and "plant" is refused.
- A list with an arrow straight after any word is refused once if the sound changes were edited without its screen hearing of it, or while the dialog was open. The dialog keeps her typing. A list with no such arrow isn't held up.
- A line's form has to be one that the orders still give after the lines above it. Its answer is listed after theirs, and is like any other.
- That form ends at the next space, tab or =. Its capitals, accents, apostrophes, ^ and unseen characters are read as in an old word, but it takes no asterisk and may have over 24 letters. A word that's worn away altogether has the form ∅.
- A line is refused if its arrow lacks a word or a form, if a second arrow comes straight after the first or after its form, or if its word is already in the language, even with no answer. Such a refusal names the first line at fault, and the dialog keeps her typing.
- Try a word and suggestions take no form.
- A class can't be removed or edited if that would break a sound change, as taking e out of V would break e[+].
- Editing a class, altering the stress setting or renaming a change outdates a screen too. Adding a word doesn't, even with its form.
- A word has one answer, which has to be taken back before it gets another, unless it was set aside. An irregular word rules out no order.
- A language has one invitation link, which works for up to 20 collaborators until the author turns it off. Removing a collaborator turns it off too.
- Each collaborator has up to 10 suggestions listed. A declined one stays until its maker withdraws it, and the author can still add it. Someone's suggestions go when they leave, but the words that were added stay.
- Where two of a change's sounds could match at one place, the longer wins.
- With stress on, every ˈ in an old word keeps the letters beside it apart, though only the first places the stress. If that one has no vowel after it, the pattern decides. The secondary stress mark ˌ is a sound like any other.
- A class with no vowel takes no [+] or [-], so C[+] is refused. A class with some vowels takes one, and then matches only those.
- The notice of sounds that no class lists covers what changes write only while stress is on.
- For the Latin pattern, the consonants that count are those between the last two vowels. A sound such as ch is one consonant, and aː has several letters.
- Sound can't list the same sounds twice if some stress would fit both, as with e[+]n and en.
- A change's name may contain ˈ.
- An editor can turn a change into a shift, or back. A shift is saved without its Sound, Becomes, After and Before.
- A history's step has no raised dot where its ˈ already parts two sounds. A shift's step marks the vowels that lose and get the stress. A ˈ never parts a saved loose accent from its letter.
- The Words search finds an old word with or without its asterisk, and an old word or a modern form with its ˈ typed as ˈ, typed as ^ or left out. If it has several, they're all typed the same way.
- Escape or a click outside a dialog asks before it discards typing. Cancel doesn't ask.
