# Reviews

## 2027-01-08, after "Let the family pick a handshake's year"

One small bug, in reading lists. None was found in the chains, the marks or the picks.

**Tried,** on the built page in Chromium:

- 2,000 random families with marks, against a model that tries every chain, and some 3,400 picks on them. The ticket, the cards, the parcel and the commentary agreed with it every time.
- Picking by mouse, keys and touch, at widths from 320 to 1,280, on overlapping cards, and with the chain changed from a second tab. Double clicks on **Remove** and **They never met**.
- Undo in both orders, one link over another, Back after a link, full storage, and a saved family that's cut short.
- Some 35 odd lists, with nicknames in quotes, other separators and other headings.
- 1,000 relatives, where each step took under 1.5 seconds.

### Bug: a heading that names another column is accepted

Paste this into **Add a list**, and press **Add everyone**:

    Name, Born, Age at death
    Bea, ?, 101

- **Right answer:** the list is refused. README.md says "A heading that names other columns is refused", and an age isn't a year of death.
- **What it did:** it said "Added 1 relative.", with no warning, and saved Bea as "?–101", dead in the year 101.

A row such as `Ada, 1850, 80` is held back, but for its dates and not the heading, and **Add them anyway** is offered. `Name, Age at first birth, Death` is accepted too.

### For the owner to decide

Each of these was seen, and README.md allows it.

1. **Two Undos can lose a mark without a word.** Take Ada 1850–1930, Ben 1910–1999, Cleo 1985–2020 and Dot, born 2010 and living, with Ben and Cleo marked. Remove Ben, remove Cleo, undo Ben, and undo Cleo. Everyone is back, but the mark isn't, and "A missed connection" has become "3 handshakes", through Ben and Cleo. Undoing Cleo first keeps it. Should the order matter?
2. **Undo reaches into a family that another tab has put in place.** Choose Ben as the ancestor and remove him, open the invented family in a second tab, and press Undo in the first. Ben joins that family as its ancestor. It can also invent a mark: with Ada, Ben and Cleo, and Ben and Cleo marked, remove Ben, open a link to Ada and Dot in a second tab, and undo. Now Ben and *Dot* never met. Should replacing a family withdraw Undo in every tab?
3. **A link that loses nobody resets the ticket without asking.** With Ben chosen and the age at 9, an older link to the same people drops both choices, and there's no Undo.
4. **A missing comma can make a year of death into a year of birth.** `Ada 1850, 1930,` adds "Ada 1850", born in 1930, with no warning. Without its last comma, the line is refused.
5. **Names that look the same may not count as namesakes.** With one Zoë whose ë is one character and another whose ë is two, the ticket says "Zoë could have told Zoë in person", with no dates.

## 2027-01-08, a second look, where the first didn't

One small bug, in how sentences are drawn. No chain was wrong, and no saved family was lost. The heading bug above is still there.

**Tried,** on the built page in Chromium:

- Some 1,700 random steps by mouse and keys, with adding, correcting, removing, undoing and marking among changes of view and width. The saved family and the lists were compared with a model after each.
- The passenger list's search, sorting and pages, removing a namesake during a search, and a held Enter.
- Storage that's blocked, a tab that was frozen or gone Back to while another changed the family, a link that arrives during an edit, and eight odd links.
- Some 35 more lists and files: the same file twice, two separators, other encodings and old line endings. Awkward names came back whole from a download and from a link.
- **Show handshake** on 80 relatives at five sizes of screen, less motion, high contrast, and long, Hebrew and Arabic names.
- Many marks, and long chains. With 1,000 relatives and 300 marks, a change took about a second. With 3,000 relatives it took 3 to 7 seconds, and **Line up by age** took 18.

### Bug: Hebrew and Arabic names put a sentence out of order

Start a new family, and add this list. The second name is Sarah, and the third is David.

    Ada, 1800, 1870
    שרה, 1860, 1930
    דוד, 1915, 1985
    Cleo, 1975, 2020
    Dot, 2010, living

- **Right answer:** read from left to right, the ticket says "through [Sarah], [David] and Cleo", and the second card says "[Sarah], 65, tells [David], 10." The sentences are English, and Sarah has the story first.
- **What it did:** the ticket is drawn as "through [David] ,[Sarah] and Cleo", so the story seems to go backward. The card is drawn as "65 ,[Sarah], tells 10 ,[David]." With Arabic names it's the same, and a namesake's dates are drawn as "(1930–1860)".

It shows only on the screen. The page's text is in the right order, and so are the trains' labels.

### For the owner to decide

Each of these was seen, and README.md doesn't rule it out.

1. **A picked train ignores the marks.** With Ben 1910–1999 and Cleo 1985–2020 marked, pick Ben's train. Cleo's windows glow, and the legend says that they're years when she "could swap stories with Ben", while the ticket says that they never met. Should her train say so too?
2. **The question before a link overstates the loss.** With four relatives, open a link that differs only in Cleo's year of birth. It says "The 4 relatives on this page will be forgotten", though three are in the link unchanged. Should it say who differs?
3. **Some slips in a list become names, with no warning.** Under `Ada, 1850, 1930`, the line `Silas;?;?` adds "Silas;?;?". A title, or a first line of `sep=;`, becomes a relative. A quotation mark that's left open swallows every line up to a name that ends in one: `"Bunny Marsh, 1900, 1980`, `Ada, 1850, 1930` and `William Bill", 1920, 1990` add one relative, with the last line's years. A list has no Undo.
4. **A very long word in a name pushes Undo off a phone's screen.** At 320 pixels, a surname of 35 letters cuts the button short, and one of 70 hides it.
5. **Show handshake scrolls the year and the commentary out of view,** since they're just above the yard. That was at 1,280 by 720 on the invented family, and at every size on the 80 relatives.
