// Sorts sites by how much they say about a bookmark's subject.

// The sites that cover every subject, each by its name in an address. Titles may also call one by
// its `full_name`, or by the name of its `twin`, which is the same site at another address.
pub table GeneralSite | full_name: Text? | twin: Text? {
  amazon              | none             | none
  archive             | none             | none
  bbc                 | none             | none
  bing                | none             | none
  duckduckgo          | none             | none
  ebay                | none             | none
  facebook            | none             | none
  github              | none             | none
  google              | none             | none
  instagram           | none             | none
  linkedin            | none             | none
  medium              | none             | none
  nytimes             | "New York Times" | none
  pinterest           | none             | none
  reddit              | none             | none
  theguardian         | "Guardian"       | none
  tiktok              | none             | none
  twitter             | none             | "X"
  vimeo               | none             | none
  wikipedia           | none             | none
  x                   | none             | "Twitter"
  youtu               | none             | "YouTube"
  youtube             | none             | none
}

const link_shorteners: List<Text> = ["amzn.to", "bit.ly", "goo.gl", "t.co", "tinyurl.com"]

// Only a `specific` site is a clue. A `general` one comes with the names that it goes by. The site
// is `unknown` behind a link shortener, and in an address that has none.
pub type SiteKind = specific | general(names: List<Text>) | unknown

pub fn kind_of(site: Str) -> SiteKind {
  if site.is_empty() or link_shorteners.has(site) { return :unknown }
  listed = site.split('.').list().filter_map(part => GeneralSite.from_name(part))
  if listed.is_empty() { :specific } else { :general(listed.flat_map(it => it.names())) }
}

fn GeneralSite.names(self) -> List<Text> {
  [some(Text(@name)), @full_name, @twin].filter_map(name => name)
}
