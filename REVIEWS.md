# Reviews

Bugs 1 to 4 have since been fixed, and a note now goes to the label that the meeting chose. The owner
left the other questions as they were, and README.md has them under Known limits.

## 2027-01-08, at f0c42ee

I drove the built page in Chromium with real clicks, keys, touches and storage, and found two bugs.

**Tried, and right.** On 25 random studies of two to eight people, with unfinished passages and odd
text, the overall and label scores matched a separate textbook alpha. Settling by majority agreed
just the majorities' spans, with the right offsets in the download, and changed no mark. Also right:
double clicks and taps, Back during a question, a majority after a ruling of the meeting's own,
twenty labels at 390 by 664, and collecting a file twice, cut short, empty or with a byte-order
mark. With twelve passages of 3,000 words, the slowest step was the Marks tab, at ten seconds.

### Bug 1. In a large study, a second tab silently undoes a saved ruling or the end of a note

**Input.** Five people finish one passage of 10,000 words, with the labels A and B. All mark the
first three words of every twenty as A, except that the fifth person gives every fourth span B. That
makes 125 disputes. Open the meeting's Disputes tab in two windows of one browser.

1. In the second window, press Settle by majority, and leave its question open.
2. In the first, type a note of 86 characters on the first dispute, at about seven keys a second.
   Then settle that dispute as B, which shows as chosen.
3. A second later, press Settle in the second window.

**Right answer.** The dispute stays B, the note stays whole, and 124 are settled. The ticket's
must-hold is that the button never changes a settled dispute or a note. README.md says so too, and
that a dispute which another tab settles meanwhile is passed over.

**What it did.** In four runs of five, the dispute became A, and the page reported "Settled 125
disputes by majority". In three, the note was also cut short, once by 20 characters.

Picking a choice by hand in the second window, a second after a note of 52 characters was typed in
the first, loses the note's end too. It's gone from storage, and neither window warns of it.

| Passages | Words in each | A span every | Notes cut short |
|-|-|-|-|
| 1 | 10,000 | 20 words | 5 of 5 |
| 12 | 3,000 | 20 words | 4 of 5 |
| 12 | 1,000 | 10 words | 1 of 5 |
| 12 | 2,000 | 20 words | 0 of 5 |
| 12 | 1,000 | 20 words | 0 of 5 |

### Bug 2. One English word can put a Hebrew passage's phrases in the wrong order

**Input.** This passage, which both Ann and Bo finish. Ann alone marks its 30th word and, as another
span, its 31st. Its sixth word is "Google".

    אתמול נפגשנו עם הצוות של Google כדי לדבר על התוכנית החדשה שלנו. אחרי הפגישה הלכנו לאכול ארוחת צהריים במסעדה קטנה ליד המשרד, ושם סיפרה לנו המנהלת כי החברה של דנה מכרה את Waze לחברת Apple בשנה שעברה.

**Right answer.** Both disputes show the passage from right to left, as it was written, since the
meeting has to read the words that it rules on.

**What it did.** The first dispute is right. The second, whose excerpt begins "… Google", is laid out
from left to right. Read from the right, its last line says "last year, Apple, to the firm, Waze,
sold", where the passage says "sold Waze to the firm Apple last year".

A turn does the same to a passage that begins with such a word. Read from the right, the six words
below are drawn in the order 5, 6, 4, 2, 3, 1. With a Hebrew word put first, they're in order.

    Google קנתה את Waze בשנה שעברה.

### For the owner to decide

- **Should a tab be able to save again after another tab has saved?** Fill the browser's storage, so
  that one tab warns of unsaved work, and then finish a passage in another. The first tab now never
  saves, even after I deleted five studies of 1 MB there, as its warning suggests. They were back
  after a reload. The warning does stay, and with no second tab one deletion is enough.
- **Should unreadable storage be offered as a file?** With 3 MB of it, adding a study fails to save,
  and nothing is moved to `studies.unread`. The page has no way to download or clear that text.
- **Should collecting ask before it adds a person?** A file from "ipek" joins as a newcomer beside
  "İpek", as any other spelling would. Nobody can be removed, so if both have finished a passage, one
  person counts twice in its scores and majorities.
- **Should more words be parted?** "サーバー" can't be marked alone in "サーバーA", since "ーA" is one
  word, and nor can "서울" in "서울에". A span can't take in the sign of "C#", "#metoo" or "-5". A line
  that's only ":-)" is dropped from the passages, and just their count shows it.
- **Should the minutes escape a label that begins like a list?** With the labels "+" and "-", a note
  is written as `- + / -: …`, where Markdown takes the plus for a bullet. I had no viewer to try.
- **Should "Anything else?" reach the next round?** It's in the minutes, but not in the new setup.

## 2027-01-08, at ab90f94

A second review of the same code, which looked where the first didn't. I drove the built page in
Chromium, and found two more bugs. Both are in what's drawn, and neither changes saved work. I didn't
try bugs 1 and 2 again.

**Tried, and right.** About 300 random marks, erasures and Undos, by click, drag and Shift-click
across three passages, matched a separate model. Killing the browser 0.1 seconds after a passage was
finished lost nothing, and brought no deleted study back. Also right: a last name with no comma after
it, text files in Windows-1252 or UTF-16 with a byte-order mark (refused), a NUL or half an emoji in
a passage, editing the middle of a note and composing Japanese there, Enter held on Finish passage,
the queue by keyboard, and unsaved work in a frozen tab. With 1,000 short passages, the slowest step
was the Marks tab, at seven seconds. With 100 people, it was opening the meeting, at eight.

### Bug 3. A label's name can be drawn above the wrong word, on the line before its highlight

**Input.** In a window of 1280 by 800, choose See an example meeting, Disputes, Settle by majority,
Settle and Outcome, and look at passage 3.

Or, on a phone of 390 by 664, take a turn on the passage below. Mark "Manchester" as Place, and "Kim
Lee" as Person.

    Two days after we all arrived in Manchester, Kim Lee called us.

**Right answer.** "Time" is above "next spring", and "Person" is above "Kim Lee". README.md has each
label above its highlight and clear of its neighbours. Apart from its colour, that's all that says
which label a span has.

**What it did.** "Time" is above "again", which isn't marked, at the right end of the first line.
"next spring" begins the second line, with no name. On the phone, "Manchester" has both "Place" and
"Person" above it, as if one word had two labels, and "Kim Lee" has none. "Mark it another way" does
the same.

It depends on where the lines break, so another font may need another width. Here the font was
Liberation Serif. The example's Outcome had a stray name at 33 of the 196 widths that I tried, from
320 to 1295 in steps of five, and at 1366 and 1440 too.

### Bug 4. In high-contrast mode, the words of the chosen ruling can't be read

**Input.** Turn on forced colours, as Windows' contrast themes do. I used Chromium's emulation of
`forced-colors: active`. Open the example's Disputes tab, and pick the second choice of any quibble.

**Right answer.** The chosen words are as readable as the other choices', since they're what the
meeting agreed.

**What it did.** They're white on a very pale green in the light theme, and black on a very dark grey
in the dark one. In that mode, the words selected in "Mark it another way" also get no shading, and a
selected highlight loses its own, so only the hint says what will be labelled.

### For the owner to decide

- **Should a turn end when its tab goes to another page?** In Ann's turn, go to another address in
  that tab, and press Back. Her turn is there again, and nobody is asked who they are. On a shared
  device, the next person could come on her marks by accident. A reload does end the turn.
- **Should opening a blank copy again lead to the work that was begun on it?** Open one, finish a
  passage, and open the same file again, as someone might on the next day. A second study opens, with
  "0 of 2 finished". The work is safe in the first, but the two rows under Your studies read exactly
  alike, as does a backup beside its original, so it's easy to delete the wrong one.
- **Should a note go to the label that the meeting chose?** Ann has "Jordan" as Person, and Bo missed
  it. The meeting marks it another way, as Place, and notes "Countries count". The minutes file that
  under Person, and the next round adds it to Person's guideline alone, where it says the opposite.
- **Should a stylus tap as a finger does?** On an emulated tablet, the hint says "Tap the first word
  and the last", but a pen's taps on "Kim" and "Lee" select just "Lee". I had no real pen to try.
