# Bookmark Folder Tidier

A page for tidying years of bookmarks. It merges folders, finds the same link in different
disguises, and suggests homes for strays. It has no server, and your list stays in your browser.

It's written in Stet, whose pages are experimental. It has only been tried in Chromium.

    stet run --watch                  # serves the page, and needs Node 22.15 or later
    stet prove --thorough             # proves the claims
    stet test --thorough --scripts    # runs the tests, which need Chromium
    stet release                      # writes the site to site/dist

## Using it

The page opens on a made-up list. Choose **Paste a list** to paste your own, or to open the HTML
file that a browser exports.

    Recipes
      Soups
        Red lentil soup | https://example.com/lentil-soup
    A stray https://example.com/stray

1. **Folders.** Drag one onto another to merge them at every level, or take a merge that's offered.
   A selected row can also be merged, moved, renamed or deleted without dragging.
2. **Duplicates.** See how the copies of a link differ, and pick the one that stays. If a site has a
   tracking tag that isn't listed, add it for that site.
3. **Strays.** Take or turn down each suggested folder, beside the bookmarks that support it. For the
   rest, make a folder that's proposed, tick several and file them together, or leave them in place.
4. **Removals.** See what went, from where and why, and put a bookmark back.
5. **Cleaned list.** Download it as text or for a browser to import, along with the record.

Ctrl+Z undoes a step, Ctrl+Shift+Z redoes it, Escape cancels a drag, and `/` searches.

## Tracking tags of your own

Under Duplicates you can add a tag by its name and site, such as "aid on booking.com". Yours are listed
in the order added, each with a button that removes it.

- **On its site it counts as a fixed tag does.** It's struck out, it counts against a copy when one is
  picked to stay, and addresses that differ only by it are one link to suggestions and proposals. Its
  whole name has to match, in the same letter case.
- **The site** is the one that the outline shows, so `secure.booking.com` isn't `booking.com`. What you
  type is put in lower case, and loses one leading `www.`. Spaces around either field are dropped.
- **A tag is refused,** with a reason, unless its name is one or more ASCII letters, digits, `_`, `-` or
  `.`. So is one whose site is blank or holds any kind of space, `/`, `?`, `#` or `*`, and one that's
  already ignored on that site. What you typed stays.
- **They're kept as the switches are.** They outlast a reload and replacing or clearing the list, show
  in other tabs, and aren't steps of undo.

## Finishing the strays

A *leftover* is a stray with no suggestion on offer, for any reason.

- **Proposals.** A new folder is proposed for leftovers that share a site, or the same two different
  words, in at least three different links. Sites are grouped first. Of the rest, the pair of words
  with the most links takes its group, and so on. A tie goes to the pair whose first bookmark is
  earliest, and then to the first pair among that bookmark's words. "No thanks" keeps the members out
  of later proposals, and "File all" takes none.
- **Ticks.** Every leftover has a tick box, even if it's in a proposal. A row that's filtered out loses
  its tick. Ticks aren't saved, and nor is a name that you've typed for a proposal.
- **Filing** is one step of undo. The bookmarks go at the folder's end in outline order, exact copies
  and all. A new folder goes at the end of the one that holds the first of them, unless a folder there
  has its name, ignoring case. A blank name, a catch-all name or too deep a folder is refused.
- **"Leave it here"** stops a bookmark from counting as a stray, without making it evidence. Under
  Duplicates it always stays, its row says "Left in place", and its copies are marked as if it weren't
  left. The mark follows the bookmark, but counts only where it would be a stray. A merge or the outline
  can still move or remove it.
- **"Ask me again"** takes back one bookmark's "Leave it here", "No thanks" and every "Not there".

## Questions that the brief leaves open

- **What's outline order?** That of the cleaned list. The left pane differs in one way: it gathers the
  bookmarks that are in no folder at its end.
- **Can ticked rows be filed in a catch-all folder?** No, since they'd still be strays. A row's own
  "Choose a folder" can move it anywhere.
- **Which parts are ignorable?** Always, the fixed tracking tags that the Duplicates tab lists, and
  each of your own on its site. Three switches, all off at first, add http or https, a leading `www.`,
  and a slash that ends the path.
  Letter case, the order of parameters and anything after `#` always count, and so does all that
  looks like a tag inside a `javascript:` or `data:` address. A parameter that holds any kind of space,
  even one with no width, is never a tag. `%20` and `+` aren't spaces.
- **What does a merge drop?** Only a bookmark whose title and address are exactly those of an earlier
  one in the same merged folder. Copies with tags or other titles are left for you to choose between.
- **What's a stray?** A bookmark in no folder, or only in catch-all folders such as "Unsorted" and
  "Bookmarks bar". Those folders are never suggested.
- **What's weak evidence?** A word or a site is a clue for a folder that has it in two different
  links, and has two thirds of its filed uses. A link is one use in each folder that it's saved in.
  Each different link there gives one point for a word and two for the site. A suggestion takes two
  links, three points, and twice the points of any folder beside it. Filler words aren't clues. Nor
  are link shorteners and listed general sites such as YouTube, or their paths. The word lists are
  English, so a filler in another language can count.
- **What in a general site's titles isn't a clue?** An ending that has that site's name anywhere, after
  the last ` - `, ` – `, ` — `, ` | ` or ` : `. A title that's only the bookmark's own address, with or
  without its scheme or `www.`. And the stock phrases "Free Download, Borrow, and Streaming" and "Dive
  into anything", as they're spelled here. A title can't show that a phrase is stock, so others can
  still count. There and on a link shortener, an ending that starts with any general site's name is no
  clue either, if a dash or a bar sets it off. Nor is such an ending if it has "New York Times" or
  "Guardian" anywhere, so `Paella - Daily Guardian Report` on YouTube has only "Paella" as a clue.
- **Is one word enough?** No. The supporters have to be credited with the site, or with two different
  words between them. A folder with one word still counts as a rival. If it has more points than the
  rest, the folder that holds it is suggested, or at the top there's "Too little evidence". A word
  and its plural are one word, and so is a pair that's spelled like them, such as "tea" and "tease".
  An irregular plural, such as "mice" or "indices", counts as another word.
- **Where does an address with a space end?** It's kept whole if ` | ` or a tab sets it off from its
  title, or it's in `<>`, double quotes or a Markdown link. Otherwise a script or a file runs to the
  end of the row, and any other address ends at the space, with the rest in its title.
- **Are two such rows duplicates?** `https://a.com/My Files/1` and `https://a.com/My Files/2`, each
  alone on its row, are read as one address with two titles. A merge keeps both. Under Duplicates they
  stay unless you pick one, as do any copies whose titles differ where one has a `/`, `.`, `:` or `?`
  inside a word. That misses `https://a.com/?q=leek soup` and `https://a.com/?q=leek pie`, which look
  just like one address with the titles "soup" and "pie".

## The rules, and how they're kept

What's *proved* holds for every input. What's *checked on every call* is tested as the page runs, and
the step goes no further if it fails. What's *only tested* has been tried on examples.

These gaps apply to all the rules:
- The proofs are about the code in site/src/rules, and don't cover a call that panics. What the page
  passes to that code, what it draws, and dragging, undo and saving are only tested.
- Duplicates and Strays work from an index of the outline. It's proved that the index makes up no
  bookmark, and misses none as long as no two items share an id. That they don't, and which folder the
  index has each bookmark in, are only tested.

**The address that you paste is the address in the outline.**
- Proved: once your list has been read, each bookmark that was found goes in the outline once, with its
  title and address, and no others do. Adding a list keeps the old bookmarks and the record. Every
  bookmark in the outline is passed on to be written in the cleaned list.
- In a browser's file, only an escape that ends in `;`, such as `&amp;` or `&#39;`, stands for another
  character of an address, and it's read once. The rest stays as written. Titles are read as HTML.
- Only tested: finding the title and address in a row or a browser's file, which folder each goes in,
  and writing either download. pasting.tests tries random titles and addresses in 16 layouts, and
  browser_file.tests tries random addresses with whole and broken escapes.
- Known to fail: a mark that touches an address in a row can end up in it. See Limits.

**Merging never loses a distinct address.**
- Proved: after a merge, every address that was in the outline is still in it, byte for byte, under
  each title that it had. The same holds for moving, renaming or adding a folder, and for moving a
  bookmark or putting one back. A row that was read as a folder has no address, so it isn't covered.
- Checked on every call: when a copy is dropped, here or under Duplicates, the one that stays is
  looked up, and the whole edit is refused if it's missing. The proofs rest on that check.
- Only tested: that a sensible edit is accepted, that the right subfolders join, that each bookmark
  lands in the right one, and that a deletion takes just what was chosen. changes_model.tests compares
  these with a plain model.

**Addresses that differ beyond the ignorable parts are never duplicates.**
- Proved: two addresses are the same link exactly when they agree, apart from tracking tags and what's
  switched on. Only the fixed tags and your own for that site are ignored, and a tag never hides the
  next parameter or what follows a `#`. A parameter with a space in it always counts. If neither address
  has a tag and the switches are off, any difference keeps them apart.
- Proved: all the copies in a group are the same link, any two bookmarks that are the same link share
  a group, and removing copies leaves at least one of every link.
- Only tested: that the page lists those same fixed tags, that none is a common parameter such as `p`
  or `id`, that a `www.`, a last slash or a script is recognized, that removing copies takes just those
  marked "Goes", and which groups are kept whole at first.

**A tag of your own never makes duplicates of addresses on another site.**
- Proved: addresses on two different sites are never the same link. Your tags for one site make no
  difference to which addresses are the same link on another.
- Proved: a tag that's added goes at the end of yours, is new, and has a name and a site. One that's
  refused leaves them as they were.
- Only tested: reading the site from an address, which the outline does in the same way, that the tag
  that's added is the one you typed, which tags are refused, and removing one.

**Adding or removing a tag changes no bookmark, and nothing in the record.**
- Checked by the compiler: the code that adds or removes a tag can't call `saving.show_and_save`,
  through which edits, undo and redo are saved.
- Only tested: that it changes the list in no other way, and that the buttons do nothing else. The tags
  are saved with the switches, apart from the list.

**A suggestion shows its support, and weak evidence yields none.**
- Proved: a suggestion has at least two supporters and three points, at two for a site and one for a
  word. No two supporters are the same link. Each is inside the suggested folder, isn't a stray, and
  shares with the stray every clue that it gets points for. Those clues are never just one word.
- Only tested: reading clues from titles and addresses, that a word and its plural are one word, and
  that a supporter's clue counts once. So is choosing the folder: that it has two thirds of a clue's
  uses and twice any rival's points, that it's no catch-all, and that strong evidence does get a
  suggestion. homes_model.tests compares each answer with a plain model, and other tests try every
  filler, general site and catch-all name.

**A proposal has three different links that share its site or two words, and none overlap.**
- Proved: no bookmark is in two proposals, and each member is one of the leftovers that were passed in.
- Checked on every call: before a group becomes a proposal, all its members have to have its site or
  both its words, and three have to be different links. It's proved that no proposal gets past that.
- Only tested: which strays are passed in, reading their clues, that a word and its plural aren't a
  pair, and which groups are found, with their names and order. proposals_model.tests compares the
  groups with a plain model.

**No button under Strays or Duplicates moves or removes a bookmark that's left in place.**
- Proved: such a bookmark is always among the copies that are marked to stay.
- Checked on every call: an edit is refused unless each such bookmark is still in its folder afterward.
  It's proved that the check misses none.
- Only tested: that each button uses that check, and that such a bookmark gets no suggestion, proposal
  or tick box.

**Filing moves exactly the bookmarks that you chose, and loses none.**
- Proved, for a proposal or the ticked rows: the bookmarks to be filed end up directly in one folder,
  which is the one that was picked, if any. Every other bookmark stays in its folder, none is lost or
  repeated, and the record doesn't change.
- Proved, for "File it", "File all" and "Choose a folder": only that no address is lost.
- Only tested: that those three move the right bookmarks to the right folder, that your choice of
  bookmarks and folder reaches the proved code, that a sensible filing is accepted, the order, and
  finding, making or refusing a folder by its name.

**Every removal is recorded.**
- Proved: a bookmark that an edit takes out of the outline goes in the record, and none is made up or
  repeated. Replacing or clearing the list isn't such an edit, and starts a new record.
- Only tested: that removed folders are recorded, the place and reason given for each removal, and
  writing the record's download.

**A reload never changes which copies are marked to go, or which suggestions are on offer.**
- Only tested: making your choices, saving them, and carrying them through a reload or undo.
  choices_model.tests takes random steps and reloads in two tabs, and compares both with a plain model.
  choices.tests takes "No thanks" and "Leave it here" through one fixed run of such steps.
- Proved: a copy that you chose to keep is never marked to go. But a merge can still drop it as an
  exact copy, and your choice doesn't pass to the one that's left.
- The rule needs room to save, and a browser gives about 5 MB. Past that, the page says that it
  couldn't save, so download your list before you reload. Do the same if it says that the list has
  changed in another tab.

**"Not there" never hides a folder that you didn't turn down.**
- It holds for the folder that you said it of, through renaming, undo, redo and reloads. A folder that's
  made or pasted later is another folder, whatever its name.
- Only tested: not_there_model.tests takes random steps of those kinds, and compares them with a plain model.

**No tab saves over another tab's work that it hasn't shown you.**
- A tab misses another's save if it's frozen, or has a change that it couldn't save. It then says that
  the list has changed in another tab, and saves neither the list nor its choices until it's reloaded.
  What it shows can still be tidied and downloaded. One that has missed nothing saves at its next step
  for which there's room.
- Only tested: that it holds back when it should, and only then. desk.tests takes random steps in two
  tabs whose saves fail or go unheard. Every save of the list has to go through saving.stet.
- A browser has no lock on its storage, so if two tabs save within a few milliseconds, one may be lost.

All the rest is only tested. One page test tidies 5,000 bookmarks.

If you add an edit, send it through `changed` in changes.stet, and add it to the eight that app.stet
has the compiler check. A new button under Strays or Duplicates has to call `desk.tidy`, and not
`desk.apply`, or it will skip the check on what's left in place.

## Limits

REVIEWS.md has the inputs for these, and the questions that they raise.

- **A mark that touches an address can end up in it, and break the link.** That goes for a comma or a
  full stop, and for the closing mark in `“https://a.com”`, `'https://a.com'`, `[https://a.com]` and
  `(see https://a.com)`. It also goes for `Soup:https://a.com`, `Soup-https://a.com`,
  `https://a.com|Soup` and quoted CSV. Nothing warns of it, so set an address off with ` | `.
- **So can words.** All of a column that starts with an address is the address, as in
  `https://a.com/x Lentil soup | NYT`. So is the rest of a row from a `javascript:` in its title.
- **A link can be read as a folder, and deleted as an empty one** with no "Put back". That happens to
  `Wiki | intranet/wiki` and `Почта | почта.рф`, and to `Bank | www.mybank.com` with a note under it.
- A row of a Markdown checklist, `- [ ] [Soup](https://a.com)`, gets a garbled title.
- A browser's file that's cut short gets no warning, and its last bookmark may be garbled.
- "Imported From Firefox" and "Unsorted Bookmarks" aren't catch-alls, so they can be suggested.
- "Not there" doesn't follow a folder that's merged into another.
- A bookmark whose folder has been deleted is put back in no folder.
- A tag of your own misses an address that has `WWW.` or `HTTPS://` in capitals.
- A tab that has failed to save a tag, and then missed another tab's, goes on saying only that it
  couldn't save. It doesn't save over the other's.
- If the browser is killed, the last minute's changes to the switches and tags may be lost.
- Folders is slow with hundreds of offered merges: 3 s a step for 300 among 9,000 bookmarks.

## Other things that you may notice

- A line with no address is a folder. So is one such as `Amazon.com`, `reddit.com/r/bread` or
  `re:Invent` that has lines under it.
- With no `//`, the schemes about, data, javascript, magnet, mailto, place and tel are known anywhere
  on a line. Any other, as in `spotify:track:1`, has to be one word that fills the last column (after
  ` | ` or a tab) or the whole line, with no other address there and no lines under it. That word is
  an ASCII letter, any more letters, digits, `+`, `-` or `.`, a colon, and at least one more character.
- So a pasted empty folder named `re:Invent` becomes a bookmark. `Song spotify:track:1` and
  `spotify:track:1 | Song` are folders, and a merge joins two of those that differ only in case.
- If a line has several addresses, one is the bookmark's and the rest stay in its title. A Markdown
  link that starts the line comes first. Then come a script or an address with `://`, one such as
  `mailto:…`, a bare site with a path, and a bare site. Within a kind, one that starts a column
  usually wins, and then a site that starts with `www.` or has a common ending such as .com.
- A row of the cleaned list that would be misread is written as `["title", "address"]`. A folder
  whose name alone would be read as a bookmark is written as `["re:Invent"]`, and stays a folder.
- Rows and browsers' files can be pasted together, in any order.
- Only titles, addresses and folders are kept from a browser's file, and not dates, icons or tags.
- In the download for a browser, a bare site gets `http://` in front, even one with a port such as
  `nas.local:5000`. The text has it as pasted.
- Folders can be 20 deep, and only one that has no bookmarks can be deleted.
- A site's port is part of it, as the outline shows. The outline leaves a capital that isn't ASCII as
  it is, so no tag can match `BÜCHER.de`, though one can match `bücher.de`.
- The list, its record, your choices and the switches outlast a reload, and show in other tabs. The
  50 steps of undo don't, and a change to the list in another tab clears them.
- The choices are "Keep them all", the copy that you pick, "Not there", "No thanks" and "Leave it
  here". Making one isn't a step of undo, and undoing an edit or an addition doesn't take one back.
- The leftovers' filter looks for all that you type as one piece, ignoring case and accents.
- Proposals match words as suggestions do, so "lens" in one title doesn't match "lenses" in another.
- Proposals are found again whenever the leftovers change. With ten-word titles, such a step takes
  about 0.1 s for 1,000 leftovers and 0.4 s for 5,000. Ticking and filtering don't wait for that.
- Strays is slow if hundreds of them each have a thousand supporters, since every step finds them all.
- Replacing or clearing the list starts a new record and forgets the choices. Undo brings both back.

## Stet's parts

The page uses the starter's look, panes, tree_view, data_table, code_view, undo, uploads, icons,
dialog, toasts, tabs, tooltips, shortcuts and combobox. These were left:

- **tree_view's `Movable` and the `Sortable` list** report a new position, so a drop onto a folder
  can't be told from one after its last child. The outline uses sortable's `dragging` helper instead.
- **data_table's `Search`** clears every tick when its text changes, so the leftovers have a plain
  field in its place.
- **combobox's `MultiSelect`** makes a chip of whatever is typed in its one field. A tag of your own
  takes two fields, and has to stay in them if it's refused.
- **diff_view** would show each moved bookmark as removed and added, and bury the real removals.
- **menus** weren't needed, since a row's few actions fit in a bar under the outline.
