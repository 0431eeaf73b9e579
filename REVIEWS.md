# Reviews

Bugs 1 and 4 to 7 have since been fixed. The other bugs and the questions are still open, and README.md
gives them as limits.

## 2027-01-08, at 0ef2c76

I drove the built page in Chromium, and gave some forty odd rows to the readers with `stet eval`. I tried
merging by drag, putting back after two merges, undo, reloads, two tabs, both downloads, folders 20 deep,
a list too large to save (32,000 bookmarks), and a tag of one's own on 15 spellings of a site or
parameter. No tag reached another site or changed the saved list, and I saw no claim broken.

### Bugs

**1. Opening a browser's file changes some addresses, without warning or record.** Open this file with
"Open a browser's export", and choose "Tidy this list".

    <!DOCTYPE NETSCAPE-Bookmark-file-1>
    <DL><p>
        <DT><A HREF="https://hotels.com/find?city=4&reg_id=12" ADD_DATE="1">Hotels</A>
        <DT><A HREF="https://news-com.cdn.ampproject.org/v/s/news.com/a?usqp=mq3&amp_js_v=0.1" ADD_DATE="1">News</A>
        <DT><A HREF="https://law.org/view?act=3&sect_id=7" ADD_DATE="1">Act</A>
    </DL><p>

- Right: each address as it's written there. README.md says "The address that you paste is the address in
  the outline", and `&copy=2` and `&region=2` do come through.
- Seen: they end in `?city=4®_id=12`, `?usqp=mq3&_js_v=0.1` and `?act=3§_id=7`, in both downloads. The
  parameter is gone and the one before it is spoiled. `&copy_id=3`, `&not_in=2` and a last `&copy` go the
  same way.
- I wrote the file by hand, with a bare `&` as in the project's own sample export in browser_file.tests.
  As far as I know Chrome and Firefox write it so, but I couldn't make Chromium export without a screen.

**2. A mark or a title that touches an address becomes part of it, so the link is broken.** Paste these.

| Row | Right title and address | Seen |
|-|-|-|
| `Jam “https://a.com/jam”` | `Jam`, `https://a.com/jam` | `Jam “`, `https://a.com/jam”` |
| `Pie [https://a.com/pie]` | `Pie`, `https://a.com/pie` | `Pie [`, `https://a.com/pie]` |
| `Soup 'https://a.com/x'` | `Soup`, `https://a.com/x` | `Soup '`, `https://a.com/x'` |
| `Soup:https://a.com/x` | `Soup`, `https://a.com/x` | no title, `Soup:https://a.com/x` |

The first three can't be read in two ways, since the opening mark is already left out of the address. Word
processors make the first from plain double quotes, which README.md allows. `Soup-https://a.com/x` goes as
the last does, though `Soup: https://…` and `Soup,https://…` are read rightly.

**3. A row of a Markdown checklist gets a garbled title.** `- [ ] [Soup](https://a.com/x)` should be titled
`Soup`, or `[ ] Soup`. It's titled ` ] [Soup`, in the download too. Its address is right.

### For the owner to decide

I saw each of these. Most are gaps that README.md names, and the first two can lose a link.

- **Should copies with different titles go by default when an address was cut at a space?** Paste
  `https://en.wikipedia.org/wiki/New York` and `https://en.wikipedia.org/wiki/New Jersey`, each alone on its
  row. "Remove 1 spare copy" takes Jersey, and the record calls it an "Exact copy".
- **Should `Song spotify:track:aB` be a folder?** With it in one folder and `Song spotify:track:Ab` in
  another, merging the two leaves only the first. The other is recorded as a merged folder, which can't
  be put back.
- **Should a title's words end up in the address?** `https://a.com/x Red lentil soup | NYT Cooking` gets the
  address `https://a.com/x Red lentil soup`. `Why javascript:void(0) is bad https://so.com/q/1` gets
  `javascript:void(0) is bad https://so.com/q/1`. Neither link works, and nothing warns of it.
- **Should a pick pass to an exact copy?** Recipes holds `Soup` and `Mum’s soup`, and Recipes (old) holds
  `Mum’s soup`, all at one address. Pick the last to stay, and take the offered merge. That copy is dropped,
  and now `Soup` says "Stays" and `Mum’s soup` says "Goes".
- **Should more folders be catch-alls?** "Imported From Firefox" and "Unsorted Bookmarks" are suggested as
  homes, and what's in them isn't a stray.
- **Should other languages' fillers count?** `Funda para una bici` is suggested for Soups, because three
  links there share "para" or "una".
- **Should capitals in an address keep a tag from matching?** `aid` for `www.booking.com` misses
  `https://WWW.Booking.com/h?aid=1`, though the outline shows that very site beside it. No tag can match
  `HTTPS://booking.com/i?aid=1`, which is shown with no site.
- **Is Folders fast enough for two browsers' copies of one list?** With 100 offered merges among 5,000
  bookmarks, each merge or undo there takes 0.8 s. With 300 among 9,000 it takes 3.4 s, so taking them one
  by one would mean minutes of waiting. Merging the two top folders avoids that. The slow case that
  README.md names for Strays took 1.2 s a step, with 500 strays and 1,000 supporters.

## 2027-01-08, a second look, at 5c84eb4

I drove the built page in Chromium, where the review above hadn't been: choices that meet undo and merges,
a failed save beside a second tab, a killed browser, the titles that big sites give their pages, rows with
two addresses, lists from spreadsheets and word processors, other encodings, a file cut short, and double
clicks. Merging a folder into its parent, leaving a copy in place, and reading back the browser's download
all went rightly. With one export of 10,100 bookmarks loaded twice, removing every spare copy took 2 s.
I saw no claim broken. The code hasn't changed, so bugs 1 to 3 above are still open.

### Bugs

**4. Undo in a tab that couldn't save erases another tab's saved work, for good.** Paste this, and open
the page in a second tab.

    Recipes
      Soup | https://a.com/1
    Recipes (old)
      Pie | https://a.com/2

In the first tab, "Add to my list" a file that's too large to save. Mine had 25,000 rows of about 190
characters. In the second, choose "Merge these", and add `Jam | https://a.com/3`. Both steps are saved, as
a third tab shows. Now press Undo in the first tab.

- Right: Jam and the merge survive. README.md says of the steps of undo that "a change to the list in
  another tab clears them", and it does when the added list is small.
- Seen: both tabs go back to the four rows above. Jam is in neither the list nor the record, the second
  tab's Undo is disabled, and a reload doesn't help. The first tab had warned only that its own changes
  couldn't be saved, and the second gave no warning.

**5. A second address on a row is taken for part of a tracking tag, and removed as a copy.** Paste these,
and choose "Remove 1 spare copy".

    Hotel | https://a.com/x
    Hotel | https://a.com/x?utm_source=news or https://b.com/y

- Right: `https://b.com/y` stays in the list. README.md says that where a line has several addresses, "one
  is the bookmark's and the rest stay in its title". Even if the whole column is one address, SPEC.md rules
  out duplicates that differ by more than the ignorable parts.
- Seen: `?utm_source=news or https://b.com/y` is all struck out, and that row says "Goes". Afterward b.com
  is only in the record, as "Same link as https://a.com/x". It's the same without the `or`.

**6. What a general site puts in every title is enough for a suggestion.** Paste this, and open Strays.

    Recipes
      paella - Buscar con Google | https://www.google.com/search?q=paella
      gazpacho - Buscar con Google | https://www.google.com/search?q=gazpacho
    hipoteca - Buscar con Google | https://www.google.com/search?q=hipoteca

- Right: "Too little evidence", as with ` - Google Search`. The three share no subject. README.md says that
  listed sites aren't clues, nor are "their paths, or the end of a title that names them".
- Seen: Recipes is suggested for the mortgage, since "2 links there share “Buscar” or “con”".
- It happens in English too. With two links in Recipes and one stray, each of these got the suggestion. I
  wrote the titles from memory.

| Site | Each title | Clues shown |
|-|-|-|
| archive.org | ends in ` : Free Download, Borrow, and Streaming : Internet Archive` | Download, Borrow, Streaming, Internet |
| drive.google.com | is its address without `https://`, as in `drive.google.com/file/d/1aa/view` | drive, file, view |
| reddit.com | is `Reddit - Dive into anything` | Dive, anything |

Three unrelated strays from archive.org also get a proposal for a folder named "Download Borrow".

**7. After an undo, "Not there" passes to a folder that it was never said of.** Paste these.

    Leek soup | https://soups.com/1
    Miso soup | https://soups.com/2
    Pea soup | https://soups.com/3

Under Strays, tick the first two and file them in a new folder, Travel. Travel is suggested for Pea soup,
so say "Not there". Undo, and file the same two in a new folder, Soups.

- Right: Soups is suggested for Pea soup, since only Travel was turned down.
- Seen: there's no suggestion, and the row says "You turned the suggestion down", after a reload too.
  "Ask me again" then brings up Soups.

**8. More rows get a broken address, as in bug 2.**

| Row | Right address | Seen |
|-|-|-|
| `Soup (see https://a.com/x)` | `https://a.com/x` | `https://a.com/x)` |
| `"Soup","https://a.com/4","Recipes"` | `https://a.com/4` | `https://a.com/4","Recipes` |
| `https://a.com/8\|Red soup` | `https://a.com/8` | `https://a.com/8\|Red`, titled `soup` |

### For the owner to decide

I saw each of these. The first can lose a link.

- **Should a row with a title and a site be deleted as an empty folder?** `Bank | www.mybank.com` is a
  folder if a note is indented under it. `Wiki | intranet/wiki` and `Почта | почта.рф` are folders even
  without one. "Delete empty folders" takes all three, and the record has no "Put back" for them.
- **Should "Not there" follow a folder through a merge?** Turn down Soups (old) for a stray, and merge it
  into Soups. Soups is then suggested, with the very same supporters.
- **Where should a bookmark go back to if its folder was deleted?** Remove the only link in Recipes › Winter
  as a copy, delete the empty folder, and put the link back. It lands in no folder, though Recipes is there.
- **Should a browser's file that's cut short get a warning?** One that ends in the middle of an address is
  accepted, with a last bookmark titled `<DT><A HREF=` at `https://m.c`.
- **Should the switches outlast a crash, as the list does?** I merged, turned a switch on, and killed the
  browser a second later. The merge came back and the switch didn't. Tags are saved with the switches.
