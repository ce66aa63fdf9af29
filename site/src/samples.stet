// Families to try the page with before entering one's own.
import ./family { Family }
import ./person { Person, Year }

fn lived(name: Str, born: Year, died: Year) -> Person { Person { name, born, fate: :died(died) } }

fn living(name: Str, born: Year) -> Person { Person { name, born, fate: :living } }

// Samuel was three when Eliza died, so the remembering age changes the chain.
pub const invented = Family([
  lived("Eliza Marsh", 1818, 1897),
  lived("Thomas Marsh", 1841, 1889),
  lived("Nora Quinn", 1856, 1921),
  lived("Hattie Quinn", 1884, 1961),
  lived("Samuel Okafor", 1894, 1979),
  lived("Rose Okafor", 1921, 1988),
  lived("Walter Lind", 1946, 2012),
  living("Amara Lind", 1971),
  living("Daniel Reyes", 1992),
  living("Mia Reyes", 2016),
  Person { name: "Great-uncle Silas", born: 1862, fate: :unknown },
  Person { name: "Aunt Bea", born: none, fate: :died(1940) },
])
