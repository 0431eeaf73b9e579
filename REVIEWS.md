# Reviews

## 2027-01-08, at 0ef2c76

I drove the built page in Chromium, and gave some forty odd rows to the readers with `stet eval`. I tried
merging by drag, putting back after two merges, undo, reloads, two tabs, both downloads, folders 20 deep,
a list too large to save (32,000 bookmarks), and a tag of one's own on 15 spellings of a site or
parameter. No tag reached another site or changed the saved list, and I saw no claim broken.

### Bugs

**1. Opening a browser's file changes some addresses, without warning or record.** Open this file with
"Open a browser's export", and choose "Tidy this list".

    <!DOCTYPE NETSCAPE-Bookmark-file-1>
    <DL><p>
        <DT><A HREF="https://hotels.com/find?city=4&reg_id=12" ADD_DATE="1">Hotels</A>
        <DT><A HREF="https://news-com.cdn.ampproject.org/v/s/news.com/a?usqp=mq3&amp_js_v=0.1" ADD_DATE="1">News</A>
        <DT><A HREF="https://law.org/view?act=3&sect_id=7" ADD_DATE="1">Act</A>
    </DL><p>

- Right: each address as it's written there. README.md says "The address that you paste is the address in
  the outline", and `&copy=2` and `&region=2` do come through.
- Seen: they end in `?city=4®_id=12`, `?usqp=mq3&_js_v=0.1` and `?act=3§_id=7`, in both downloads. The
  parameter is gone and the one before it is spoiled. `&copy_id=3`, `&not_in=2` and a last `&copy` go the
  same way.
- I wrote the file by hand, with a bare `&` as in the project's own sample export in browser_file.tests.
  As far as I know Chrome and Firefox write it so, but I couldn't make Chromium export without a screen.

**2. A mark or a title that touches an address becomes part of it, so the link is broken.** Paste these.

| Row | Right title and address | Seen |
|-|-|-|
| `Jam “https://a.com/jam”` | `Jam`, `https://a.com/jam` | `Jam “`, `https://a.com/jam”` |
| `Pie [https://a.com/pie]` | `Pie`, `https://a.com/pie` | `Pie [`, `https://a.com/pie]` |
| `Soup 'https://a.com/x'` | `Soup`, `https://a.com/x` | `Soup '`, `https://a.com/x'` |
| `Soup:https://a.com/x` | `Soup`, `https://a.com/x` | no title, `Soup:https://a.com/x` |

The first three can't be read in two ways, since the opening mark is already left out of the address. Word
processors make the first from plain double quotes, which README.md allows. `Soup-https://a.com/x` goes as
the last does, though `Soup: https://…` and `Soup,https://…` are read rightly.

**3. A row of a Markdown checklist gets a garbled title.** `- [ ] [Soup](https://a.com/x)` should be titled
`Soup`, or `[ ] Soup`. It's titled ` ] [Soup`, in the download too. Its address is right.

### For the owner to decide

I saw each of these. Most are gaps that README.md names, and the first two can lose a link.

- **Should copies with different titles go by default when an address was cut at a space?** Paste
  `https://en.wikipedia.org/wiki/New York` and `https://en.wikipedia.org/wiki/New Jersey`, each alone on its
  row. "Remove 1 spare copy" takes Jersey, and the record calls it an "Exact copy".
- **Should `Song spotify:track:aB` be a folder?** With it in one folder and `Song spotify:track:Ab` in
  another, merging the two leaves only the first. The other is recorded as a merged folder, which can't
  be put back.
- **Should a title's words end up in the address?** `https://a.com/x Red lentil soup | NYT Cooking` gets the
  address `https://a.com/x Red lentil soup`. `Why javascript:void(0) is bad https://so.com/q/1` gets
  `javascript:void(0) is bad https://so.com/q/1`. Neither link works, and nothing warns of it.
- **Should a pick pass to an exact copy?** Recipes holds `Soup` and `Mum’s soup`, and Recipes (old) holds
  `Mum’s soup`, all at one address. Pick the last to stay, and take the offered merge. That copy is dropped,
  and now `Soup` says "Stays" and `Mum’s soup` says "Goes".
- **Should more folders be catch-alls?** "Imported From Firefox" and "Unsorted Bookmarks" are suggested as
  homes, and what's in them isn't a stray.
- **Should other languages' fillers count?** `Funda para una bici` is suggested for Soups, because three
  links there share "para" or "una".
- **Should capitals in an address keep a tag from matching?** `aid` for `www.booking.com` misses
  `https://WWW.Booking.com/h?aid=1`, though the outline shows that very site beside it. No tag can match
  `HTTPS://booking.com/i?aid=1`, which is shown with no site.
- **Is Folders fast enough for two browsers' copies of one list?** With 100 offered merges among 5,000
  bookmarks, each merge or undo there takes 0.8 s. With 300 among 9,000 it takes 3.4 s, so taking them one
  by one would mean minutes of waiting. Merging the two top folders avoids that. The slow case that
  README.md names for Strays took 1.2 s a step, with 500 strays and 1,000 supporters.
