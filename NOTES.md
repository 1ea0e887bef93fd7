# Notes

## Open questions about the spec
There are none.

## Rules that always hold
1. Every remaining order reproduces every accepted word exactly, and no order that does so is dropped.
2. At least one order always remains.
3. A word is asked about only if the remaining orders disagree on it.
4. A language has at most five sound changes.
5. Nobody sees a language but its author and its collaborators, and only the author can choose a form, declare a word irregular or change anything else in it. The table below has the rest.
6. No account is made a collaborator by another, and none suggests a word as another. This is about accounts and not names, which two people may share.
7. A choice from a screen that shows outdated sound changes is refused, even if they have since been changed back. A form in a list of new words is such a choice. Editing a class, altering the stress setting or renaming a change outdates a screen too. Adding a word doesn't, even with its form.
8. Before the author adds, edits or removes a change, edits the classes or alters the stress setting, she's told each word and form that would be set aside or come back. If her screen is up to date, the edit does exactly that.
9. Renaming a change alters no answer and no remaining order.
10. A preview never describes a change other than the one that's typed. While Sound, Becomes, After or Before is over 40 characters, it names each such field and the limit, and shows nothing else, and Save is refused.
11. With stress on, after every step of every order, a form that has a vowel has exactly one stressed sound, which is a vowel.
12. With stress on, class V exists, and no class or change contains ˈ, though a change's name may. With it off, no change has a condition or is a shift. An edit that would break this is refused, naming what's in the way.
13. A line with an arrow straight after its word is either refused or accepts its form. If any line is refused, no word and no answer from its list is saved.
14. A language that has no ʼ or ʻ in a word, class or change reads both as ', and never gets one there. One in a name, a meaning, an answer or a waiting suggestion doesn't count.
15. Every language that's already saved opens with the same forms, answers and orders as before.

| Who | May see | May do |
|-|-|-|
| A visitor | The sign-in page | Create an account |
| Anyone signed in | A language's name and author, if they have its invitation link | Start a language or a copy of the sample, and join by a link |
| A collaborator | All of that language but its invitation link | Suggest words, withdraw their own suggestions, and leave |
| The author | All of her language | Edit it, answer, add or decline suggestions, invite and remove collaborators, and delete it |
| Staff and admins | Accounts, and no more of any language than others do | Invite and disable accounts. Admins give roles |

## Other rules
### Questions and answers
- If two words divide the orders equally well, she's asked about the one with more forms, and then the one that was added first.
- She may accept a word that all the orders agree on, from that word's own page.
- A word has one answer, which has to be taken back before it gets another, unless it was set aside. Taking back an answer brings no other back.
- The form that she gives an irregular word is kept as she typed it, apart from spaces at its ends.

### Words
- An author has up to 30 languages, each with up to 200 words and 12 classes. No two of a language's words share a spelling, and no two of its sound changes share a name.
- A word has up to 24 letters, apostrophes and hyphens. An accent counts toward the 24 if Unicode has no single character for it and its letter, and so does each ˈ.
- A new or suggested word is saved in small letters, without its asterisk or any character that can't be seen. Its ^ is saved as ˈ, even with stress off, and its accents count as the same however they were typed.
- An accent with no letter before it is refused in a class and in a new or suggested word, as it is in a change. An apostrophe, a hyphen or ˈ isn't a letter here.
- The Words search finds an old word with or without its asterisk, and an old word or a modern form with its ˈ typed as ˈ, typed as ^ or left out. If it has several, they're all typed the same way.

### Lists of new words
- All that's before a line's first tab has to be the word, or the word, an arrow and a form. So "taki > tach reed", a tab and "plant" is refused.
- A line's form ends at the next space, tab or =. It's read as an old word is, but takes no asterisk and may have over 24 letters. Its answer is listed after those of the lines above it, and is like any other.
- A line is refused if its arrow lacks a word or a form, if a second arrow comes straight after the first, or if its word is already in the language, even with no answer. A refusal names the first line at fault.
- A list with a form is refused once if the sound changes were edited without its screen hearing of it, or while the dialog was open. A list with no form isn't held up. The dialog keeps her typing after any refusal.
- Try a word and suggestions take no form.

### Sound changes and classes
- Where two of a change's sounds could match at one place, the longer wins.
- A change that would take a word past 60 sounds leaves that word alone.
- A sound that a change writes has at most 8 letters and accents.
- A character that can't be seen is refused in a change.
- A class or a change that's typed with ʼ or ʻ is saved with ', unless its language keeps those apart.
- A class can't be removed or edited if that would break a sound change, as taking e out of V would break e[+].
- The notice of sounds that no class lists covers what changes write only while stress is on.

### Stress
- With stress on, every ˈ in an old word keeps the letters beside it apart, though only the first places the stress. If that one has no vowel after it, the pattern decides. The secondary stress mark ˌ is a sound like any other.
- For the Latin pattern, the consonants that count are those between the last two vowels. A sound such as ch is one consonant, and aː has several letters.
- A class with no vowel takes no [+] or [-], so C[+] is refused. A class with some vowels takes one, and then matches only those.
- Sound can't list the same sounds twice if some stress would fit both, as with e[+]n and en.
- An editor can turn a change into a shift, or back. A shift is saved without its Sound, Becomes, After and Before.

### Histories
- The line of forms under a choice has a history's raised dots too, except in its last form, which is the modern one.
- A step has no raised dot where its ˈ already parts two sounds. A shift's step marks the vowels that lose and get the stress.

### Collaborators
- A language has one invitation link, which works for up to 20 collaborators until the author turns it off.
- Each collaborator has up to 10 suggestions listed. A declined one stays until its maker withdraws it, and the author can still add it. Someone's suggestions go when they leave, but the words that were added stay.

### Dialogs
- Escape or a click outside a dialog asks before it discards typing. Cancel doesn't ask.
- If a change is renamed or removed while its editor is open, the editor keeps her typing, and Save is refused. So does the editor of a word's meaning, if the word is removed.

### What an earlier release saved
- A saved change that would now be refused goes on working, can be renamed, and doesn't block an edit of the classes. Any other edit of it has to mend it.
- A word, class or suggestion that has an accent with no letter before it blocks no other edit, but such a suggestion can't be added to the words. A ˈ never parts such an accent from the letter that it follows in a form.
- A suggestion that has ʼ or ʻ is shown and added as its language now reads it.
- A chosen form that has ʼ or ʻ is never respelled. If she retypes its language's last one as ', that answer is set aside, and she has to choose again.
