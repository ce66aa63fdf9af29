# Reviews

## 2027-01-08, after "Let the family pick a handshake's year"

One small bug, in reading lists. None was found in the chains, the marks or the picks.

**Tried,** on the built page in Chromium:

- 2,000 random families with marks, against a model that tries every chain, and some 3,400 picks on them. The ticket, the cards, the parcel and the commentary agreed with it every time.
- Picking by mouse, keys and touch, at widths from 320 to 1,280, on overlapping cards, and with the chain changed from a second tab. Double clicks on **Remove** and **They never met**.
- Undo in both orders, one link over another, Back after a link, full storage, and a saved family that's cut short.
- Some 35 odd lists, with nicknames in quotes, other separators and other headings.
- 1,000 relatives, where each step took under 1.5 seconds.

### Bug: a heading that names another column is accepted

Paste this into **Add a list**, and press **Add everyone**:

    Name, Born, Age at death
    Bea, ?, 101

- **Right answer:** the list is refused. README.md says "A heading that names other columns is refused", and an age isn't a year of death.
- **What it did:** it said "Added 1 relative.", with no warning, and saved Bea as "?–101", dead in the year 101.

A row such as `Ada, 1850, 80` is held back, but for its dates and not the heading, and **Add them anyway** is offered. `Name, Age at first birth, Death` is accepted too.

### For the owner to decide

Each of these was seen, and README.md allows it.

1. **Two Undos can lose a mark without a word.** Take Ada 1850–1930, Ben 1910–1999, Cleo 1985–2020 and Dot, born 2010 and living, with Ben and Cleo marked. Remove Ben, remove Cleo, undo Ben, and undo Cleo. Everyone is back, but the mark isn't, and "A missed connection" has become "3 handshakes", through Ben and Cleo. Undoing Cleo first keeps it. Should the order matter?
2. **Undo reaches into a family that another tab has put in place.** Choose Ben as the ancestor and remove him, open the invented family in a second tab, and press Undo in the first. Ben joins that family as its ancestor. It can also invent a mark: with Ada, Ben and Cleo, and Ben and Cleo marked, remove Ben, open a link to Ada and Dot in a second tab, and undo. Now Ben and *Dot* never met. Should replacing a family withdraw Undo in every tab?
3. **A link that loses nobody resets the ticket without asking.** With Ben chosen and the age at 9, an older link to the same people drops both choices, and there's no Undo.
4. **A missing comma can make a year of death into a year of birth.** `Ada 1850, 1930,` adds "Ada 1850", born in 1930, with no warning. Without its last comma, the line is refused.
5. **Names that look the same may not count as namesakes.** With one Zoë whose ë is one character and another whose ë is two, the ticket says "Zoë could have told Zoë in person", with no dates.
