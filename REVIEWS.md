# Reviews

## 2027-01-08, at 0a2495d
**No bug found.**

### What was tried
- **Against a model written for this review.** 138 drawn languages, with stress off and in each pattern, went through some 3,000 edits, lists with forms and answers taken back on the built server. Every order, form, question, set-aside answer and refusal of a list agreed.
- **Lines of new words.** About 40 odd ones, with chains of arrows, tabs, unusual spaces, unseen characters, repeats and line endings. The page and the server read 19 odd words alike, in IPA, Greek, Devanagari, Thai and Hangul.
- **The server.** A collaborator, a stranger, an admin and a visitor each tried the author's calls. Also a closed link, 25 races of two lists with a choice and an edit, and a kill and restart.
- **The page, in Chromium.** Double clicks, a held Enter and repeated Escapes, an edit or an answer arriving behind an open dialog, a collaborator removed while looking, a list sent while the server was down, and a language whose words have 120 forms each.

### For the owner to decide
Each of these was seen. None breaks a rule in SPEC.md, README.md or NOTES.md, but each could hurt a user. The likeliest comes first.
1. **A chain of forms accepts its middle one.** In the sample, "kena > kina > china" accepts kina, leaves 60 orders, and saves "> china" as the meaning, with no warning. Linguists often write a history so, and she meant china, which those 60 orders rule out. It follows the ticket's wording. Should a second arrow be refused?
2. **Something that looks like an arrow becomes the meaning.** "naki -> nach" and "taki => tach" add a word with no answer and no warning. So does "taki > tach reed" if there's an unseen character, such as U+200E, between the first space and the arrow. Rule 16 asks for this.
3. **An edit can set aside an answer that she wasn't warned of,** if her screen has missed that answer. Open Remove Palatalization, cut that tab's network, add "taki > tach" elsewhere, reconnect and press Remove. The dialog warns of nothing, and \*taki is set aside. The workshop says so afterwards, and the form is kept. Rule 9 covers only an up-to-date screen.
4. **Two collaborators with one name look the same.** Anyone with the link can join as a second "bo". Only the time of joining tells them apart, so the author could remove the wrong one, whose suggestions then go too.
5. **Download puts an apostrophe before a leading hyphen.** The suffix -ki, with its form -chi, is written as '-ki and '-chi. That keeps a spreadsheet from running it as a formula, but here an apostrophe is a letter, so it reads as another word.
6. **Costly languages add up on the home screen.** With the costliest kind and 200 accepted words each, it took about 0.9 s for each language, and 23 s for 30. Nobody would write one by accident. While one account kept saving them, another's saves took up to 0.7 s in place of 3 ms.
7. **A change that would pass 60 sounds is skipped without a word.** Under "a becomes aia", a word of 20 a's is tripled, but one of 21 is left alone, and its history says "no change".

### What's called proved
Two statements in README.md said too much. Neither makes today's program misbehave.
- **That no later call can make up a revision.** A call that looks the revision up, wraps it with `Seen<Int>.from_stand_in` and passes it to `answers.declare_irregular` compiles, and `stet prove` passes. The claim in src/main.stet bars only `Seen.of`, and its comment says more than that.
- **That the store's proved rules are all checked at each save too.** Those that an edit loses nothing and that a rename alters no answer are proved, and never run.
