# Reviews

## 2027-01-08, at 0a2495d
**No bug found.**

### What was tried
- **Against a model written for this review.** 138 drawn languages, with stress off and in each pattern, went through some 3,000 edits, lists with forms and answers taken back on the built server. Every order, form, question, set-aside answer and refusal of a list agreed.
- **Lines of new words.** About 40 odd ones, with chains of arrows, tabs, unusual spaces, unseen characters, repeats and line endings. The page and the server read 19 odd words alike, in IPA, Greek, Devanagari, Thai and Hangul.
- **The server.** A collaborator, a stranger, an admin and a visitor each tried the author's calls. Also a closed link, 25 races of two lists with a choice and an edit, and a kill and restart.
- **The page, in Chromium.** Double clicks, a held Enter and repeated Escapes, an edit or an answer arriving behind an open dialog, a collaborator removed while looking, a list sent while the server was down, and a language whose words have 120 forms each.

### For the owner to decide
Each of these was seen. None breaks a rule in SPEC.md, README.md or NOTES.md, but each could hurt a user. The likeliest comes first.
1. **A chain of forms accepts its middle one.** In the sample, "kena > kina > china" accepts kina, leaves 60 orders, and saves "> china" as the meaning, with no warning. Linguists often write a history so, and she meant china, which those 60 orders rule out. It follows the ticket's wording. Should a second arrow be refused?
2. **Something that looks like an arrow becomes the meaning.** "naki -> nach" and "taki => tach" add a word with no answer and no warning. So does "taki > tach reed" if there's an unseen character, such as U+200E, between the first space and the arrow. Rule 16 asks for this.
3. **An edit can set aside an answer that she wasn't warned of,** if her screen has missed that answer. Open Remove Palatalization, cut that tab's network, add "taki > tach" elsewhere, reconnect and press Remove. The dialog warns of nothing, and \*taki is set aside. The workshop says so afterwards, and the form is kept. Rule 9 covers only an up-to-date screen.
4. **Two collaborators with one name look the same.** Anyone with the link can join as a second "bo". Only the time of joining tells them apart, so the author could remove the wrong one, whose suggestions then go too.
5. **Download puts an apostrophe before a leading hyphen.** The suffix -ki, with its form -chi, is written as '-ki and '-chi. That keeps a spreadsheet from running it as a formula, but here an apostrophe is a letter, so it reads as another word.
6. **Costly languages add up on the home screen.** With the costliest kind and 200 accepted words each, it took about 0.9 s for each language, and 23 s for 30. Nobody would write one by accident. While one account kept saving them, another's saves took up to 0.7 s in place of 3 ms.
7. **A change that would pass 60 sounds is skipped without a word.** Under "a becomes aia", a word of 20 a's is tripled, but one of 21 is left alone, and its history says "no change".

### What's called proved
Two statements in README.md said too much. Neither makes today's program misbehave.
- **That no later call can make up a revision.** A call that looks the revision up, wraps it with `Seen<Int>.from_stand_in` and passes it to `answers.declare_irregular` compiles, and `stet prove` passes. The claim in src/main.stet bars only `Seen.of`, and its comment says more than that.
- **That the store's proved rules are all checked at each save too.** Those that an edit loses nothing and that a rename alters no answer are proved, and never run.

## 2027-01-08, at 62453da
**Two small bugs found.** Neither loses saved data or lets anyone in.

### Bugs
1. **The apostrophe ʼ (U+02BC) doesn't count as an apostrophe.** IPA writes ejectives with it, so it comes with pasted words, and it looks just like ’.
   - **Input.** Start a language. Add "k’ becomes k", typed with ' or ’, and "k becomes g after V and before V". Add the word "akʼa", with U+02BC.
   - **Right answer.** She's asked whether it became aga or aka, as she is for "ak’a". NOTES.md says that "accents and apostrophes count as the same however they were typed".
   - **What it did.** \*akʼa is predicted as akʼa, and the workshop says "Nothing left to ask" and that the 2 orders agree. "ak’a" is then taken as a second word. The only hint is "in no class: ʼ", on the Sound changes screen. In the sample, the line "ma’a > maʼa" is likewise refused with "It can only be ma'a".
   - If the owner wants ʼ to be a sound of its own, it's that line of NOTES.md that's wrong. Either way, rule 11 covers the languages that already have one.
2. **The preview describes another change when a field is over 40 characters.**
   - **Input.** In the sample, edit Palatalization, and make Before "i e ii ee ia ie io iu ea ei eo eu ya ye yo". Or edit Voicing, and make Becomes "b d g " eight times over.
   - **Right answer.** The preview says that the field is too long, as it does for other mistakes. It shouldn't give forms that what she typed wouldn't give.
   - **What it did.** The first says "k becomes ch everywhere", with \*kela → chela. The second says "p, t and k are lost after V and before V". Nothing mentions the length until she presses Save, which is refused.

### What was tried
The review above covered the model, lines of words, outsiders and races, so this one left those alone.
- **Old data.** 120 drawn languages with about 600 answers were saved by the first release (34767e6), using loose accents, ˈ, unseen marks and Hangul. Today's release gave the same orders, answers and forms, apart from how an accent is encoded. A store that's cut short or altered is refused at the start, one behind a link opens, and a second server on the same folder doesn't start serving.
- **Accounts.** Joining from an invitation link, joining while invited, a used password link, staff acting on an invited admin, a disabled author, a session that ends behind a dialog, and Back after signing out.
- **The page, in Chromium.** Fourteen tabs following a language of 200 words, two tabs editing one change or the classes, jumps in history with a dialog open, double clicks on suggestions, and a phone's width. Also the pages of 14 odd words, the form ∅, dragging an order, the tables during an answer, and the search for test words.

### For the owner to decide
Each of these was seen, and none breaks a stated rule. The likeliest comes first.
1. **Search misses words that are in the table.** "\*kita" finds nothing, though that's how the word is shown. With stress on, "pater" and "pa^ter" don't find \*paˈter, and "chida" doesn't find chiˈda, so she has to type a ˈ that few keyboards have.
2. **Adding a suggestion whose word is already there drops its meaning and credit.** Bo suggests "nuki" with a meaning, and the author adds "nuki" herself with none. His card still offers Add. Pressing it removes the card, says nothing, and leaves the word with no meaning.
3. **Try a word wipes the next word on a slow network.** With a delay of 1.5 s, send "soki" and type "paiki" at once. The field is emptied when the reply comes.
4. **A new suggestion pushes the others down.** If one arrives just before she presses Add on the top card, she adds the newcomer in its place.
