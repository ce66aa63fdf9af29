// Families to try the page with before entering one's own.
import ./family { Family }
import ./person { Person, Year }

fn lived(name: Str, born: Year, died: Year) -> Person { Person { name, born, fate: :died(died) } }

fn living(name: Str, born: Year) -> Person { Person { name, born, fate: :living } }

// Samuel was three when Eliza died, so the remembering age changes the chain.
pub const invented = Family([
  lived("Eliza Marsh", 1818, 1897),
  lived("Thomas Marsh", 1841, 1889),
  lived("Nora Quinn", 1856, 1921),
  lived("Hattie Quinn", 1884, 1961),
  lived("Samuel Okafor", 1894, 1979),
  lived("Rose Okafor", 1921, 1988),
  lived("Walter Lind", 1946, 2012),
  living("Amara Lind", 1971),
  living("Daniel Reyes", 1992),
  living("Mia Reyes", 2016),
  Person { name: "Great-uncle Silas", born: 1862, fate: :unknown },
  Person { name: "Aunt Bea", born: none, fate: :died(1940) },
])

pub const stargazers = Family([
  lived("Galileo Galilei", 1564, 1642),
  lived("Johannes Kepler", 1571, 1630),
  lived("Giovanni Cassini", 1625, 1712),
  lived("Edmond Halley", 1656, 1742),
  lived("Maria Kirch", 1670, 1720),
  lived("Émilie du Châtelet", 1706, 1749),
  lived("Charles Messier", 1730, 1817),
  lived("Caroline Herschel", 1750, 1848),
  lived("Mary Somerville", 1780, 1872),
  lived("Maria Mitchell", 1818, 1889),
  lived("Annie Jump Cannon", 1863, 1941),
  lived("Edwin Hubble", 1889, 1953),
  lived("Vera Rubin", 1928, 2016),
  Person { name: "Hypatia", born: none, fate: :died(415) },
])

pub fn is_sample(family: Family) -> Bool {
  family.people == invented.people or family.people == stargazers.people
}
