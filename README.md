# Bookmark Folder Tidier

This page helps you tidy years of bookmarks. You paste a list, or open the file that your browser
exports, and it's shown as an *outline* of folders. The page merges folders, finds the same link in
different disguises, and suggests homes for the loose bookmarks, which it calls *strays*. You leave with
a cleaned list and a record of every removal. There is no server, and your list stays in your browser.

To start it, you need Stet, and Node 22.15 or later. Run this in the project's folder, and then open
the address that it prints.

    stet run --watch

Stet's pages are experimental, and this one has only been tried in Chromium.

## An example

The page opens on a made-up list. Press **Paste a list**, paste these rows, and press **Tidy this
list**. If you already have a list there, that button says **Replace my list**.

    Recipes
      Lentil soup | https://example.com/lentil-soup
    Old recipes
      Leek pie | https://example.com/leek-pie
    Lentil soup | https://example.com/lentil-soup?utm_source=mail
    Plum jam | https://example.com/plum-jam

1. Under **Folders**, the two folders look alike. Press **Merge these**.
2. Under **Duplicates**, the two soups differ only by a tracking tag. Press **Remove 1 spare copy**.
3. Under **Strays**, Recipes is suggested for Plum jam, since two links there share its site. Press
   **File it**.

Under **Cleaned list**, **Download the list** now gives you this:

    Recipes
      Lentil soup | https://example.com/lentil-soup
      Leek pie | https://example.com/leek-pie
      Plum jam | https://example.com/plum-jam

**Download the record** gives you this:

    Old recipes
      Was in: Top level
      Why: Folder merged into Recipes

    Lentil soup
      Address: https://example.com/lentil-soup?utm_source=mail
      Was in: Top level
      Why: Same link as https://example.com/lentil-soup, kept in Recipes

## What's proved and what's only tested

What's *proved* holds for every input. What's *checked on every call* is tested as the page runs, and
the step goes no further if it fails. What's *only tested* has been tried on examples, and that
includes every rule that this section doesn't mention. The later sections give the rules in full, and
explain their terms. Two gaps apply throughout:

- The proofs are about the code for the rules, and don't cover a call that panics. What the page
  passes to that code, what it draws, and dragging, undo and saving are only tested.
- Duplicates and Strays work from an index of the outline. It's proved that the index makes up no
  bookmark, and misses none as long as no two items share an id. That they don't, and which folder the
  index has each bookmark in, are only tested.

**The address that you paste is the address in the outline.**
- Proved: once your list has been read, each bookmark that was found goes in the outline once, with its
  title and address, and no others do. Adding a list keeps the old bookmarks and the record. Every
  bookmark in the outline is passed on to be written in the cleaned list.
- Only tested: finding the title and address in a row or a browser's file, which folder each goes in,
  and writing either download. Some rows are [known to be misread](#rows-that-are-misread).

**Merging never loses a distinct address.**
- Proved: after a merge, every address that was in the outline is still in it, byte for byte, under
  each title that it had. The same holds for moving, renaming or adding a folder, and for moving a
  bookmark or putting one back. A row that was read as a folder has no address, so it isn't covered.
- Checked on every call: when a copy is dropped, here or under Duplicates, the edit is refused unless
  the one that stays is still there. The proofs rest on that check.
- Only tested: that a sensible edit is accepted, that the right subfolders join, that each bookmark
  lands in the right one, and that a deletion takes just what was chosen.

**Addresses that differ beyond the ignorable parts are never duplicates.**
- Proved: two addresses are the same link exactly when they agree, apart from the fixed tags, your own
  for that site and what's switched on. A tag never hides the next parameter, what follows a `#`, or a
  parameter that has a space. If neither address has a tag and the switches are off, any difference
  keeps them apart.
- Proved: all the copies in a group are the same link, any two bookmarks that are the same link share
  a group, and removing copies leaves at least one of every link. A copy that you chose to keep is
  never marked to go.
- Only tested: that the page lists those same fixed tags, that none is a common parameter such as `p`
  or `id`, that a `www.`, a last slash or a script is recognized, that removing copies takes just those
  marked "Goes", and which groups are kept whole at first.

**A tag of your own never makes duplicates on another site, and never changes the list or its record.**
- Proved: addresses on two different sites are never the same link, and your tags for one site make no
  difference on another. A tag that's added goes at the end of yours, is new, and has a name and a
  site. One that's refused leaves them as they were.
- Checked by the compiler: the code that adds or removes a tag can't call the function through which
  every edit, undo, redo and choice is saved.
- Only tested: reading the site from an address, that the tag that's added is the one you typed, which
  tags are refused, removing one, and that the buttons change the list in no other way.

**A suggestion shows its support, and weak evidence yields none.**
- Proved: a suggestion has at least two supporters and three points. No two supporters are the same
  link. Each is inside the suggested folder, is neither a stray nor left in place, and shares with the
  stray every clue that it gets points for. Those clues are never just one word.
- Only tested: reading clues, that a word and its plural are one word, that a supporter's clue counts
  once, and that strong evidence does get a suggestion. So is choosing the folder: that it has two
  thirds of a clue's uses and twice any rival's points, and that it's no catch-all.

**A proposed folder has three different links that share its site or two words, and none overlap.**
- Proved: no bookmark is in two proposals, and each member is one of the strays that were passed in.
- Checked on every call: all of a group's members have its site or both its words, and three are
  different links. It's proved that no proposal gets past that check.
- Only tested: which strays are passed in, reading their clues, that a word and its plural aren't a
  pair, and which groups are found, with their names and order.

**No button under Strays or Duplicates moves or removes a bookmark that's left in place.**
- Proved: such a bookmark is always among the copies that are marked to stay.
- Checked on every call: an edit is refused unless each such bookmark is still in its folder afterward.
  It's proved that the check misses none.
- Only tested: that each button uses that check, and that such a bookmark gets no suggestion, proposal
  or tick box.

**Filing moves exactly the bookmarks that you chose, and loses none.**
- Proved, for a proposal or the ticked rows: the bookmarks to be filed end up directly in one folder,
  which is the one that was picked, if any. Every other bookmark stays in its folder, none is lost or
  repeated, and the record doesn't change.
- Proved, for "File it", "File all" and "Choose a folder": only that no address is lost.
- Only tested: that those three move the right bookmarks to the right folder, that what you chose
  reaches the proved code, that a sensible filing is accepted, the order, and finding, making or
  refusing a folder by its name.

**Every removal is recorded.**
- Proved: a bookmark that an edit takes out of the outline goes in the record, and none is made up or
  repeated. Replacing or clearing the list isn't such an edit.
- Only tested: that removed folders are recorded, the place and reason given for each removal, and
  writing the record's download.

## Reading your list

You can paste rows and browsers' files together, in any order. A row with no address is a folder, and
holds the rows that are indented under it. Folders can be 20 deep.

### Which address wins

A tab or ` | ` divides a row into columns. If a row has several addresses, the one that's highest in
this list is the bookmark's, and the rest stay in its title.

1. A Markdown link that starts the row.
2. An address with `://`, or one that starts with `javascript:` or `data:`.
3. One that starts with `about:`, `magnet:`, `mailto:`, `place:` or `tel:`.
4. A site with a path, such as `a.com/soup`.
5. A site alone, such as `a.com`.
6. Any other scheme, as in `spotify:track:1`. It has to be one word that fills the last column or the
   whole row. That word is an ASCII letter, any more letters, digits, `+`, `-` or `.`, a colon, and at
   least one more character.

Within a kind, one that starts a column wins, and then a *common* site, which starts with `www.` or has
an ending such as .com. For a site alone, being common comes first.

A row that has rows under it is a bookmark only by kinds 1 to 3, or by a common site with a path that
starts a column. So there `Amazon.com`, `reddit.com/r/bread` and `re:Invent` are folders.

An address with a space is kept whole if it has its own column, or is in `<>`, double quotes or a
Markdown link. Otherwise a script or a file runs to the end of the row, and any other address ends at
the space, with the rest in its title.

### Rows that are misread

Nothing warns of these, so it's safest to write a title, then ` | `, and then the whole address.

- **A mark that touches an address can end up in it, and break the link.** That goes for a comma or a
  full stop, and for the closing mark in `“https://a.com”`, `'https://a.com'`, `[https://a.com]` and
  `(see https://a.com)`. It also goes for `Soup:https://a.com`, `Soup-https://a.com`,
  `https://a.com|Soup` and quoted CSV, such as `"Soup","https://a.com","Recipes"`.
- **So can words.** All of a column that starts with an address is the address, as in
  `https://a.com/x Lentil soup | NYT`. So is the rest of a row from a `javascript:` in its title.
- **A link can be read as a folder.** That happens to `Wiki | intranet/wiki`, `Почта | почта.рф`,
  `Song spotify:track:1` and `spotify:track:1 | Song`, and to `Bank | www.mybank.com` with a note under
  it. It can then be deleted as an empty folder, or joined in a merge to one that differs only in
  letter case, and there's no "Put back".
- An empty folder with a name such as `re:Invent` becomes a bookmark.
- A row of a Markdown checklist, `- [ ] [Soup](https://a.com)`, gets a garbled title.

### A browser's file

- Only titles, addresses and folders are kept, and not dates, icons or tags.
- Titles are read as HTML. In an address, only an escape that ends in `;`, such as `&amp;` or `&#39;`,
  stands for another character, and it's read once. The rest stays as written.
- A file that's cut short gets no warning, and its last bookmark may be garbled.

## Folders and the outline

Drag one folder onto another to merge them at every level, or take a merge that's offered. Escape
cancels a drag, and `/` searches. A selected row can also be merged, moved, renamed or deleted without
dragging, but a folder can only be deleted if it has no bookmarks.

- A merge drops only a bookmark whose title and address are exactly those of an earlier one in the same
  merged folder. Copies with tags or other titles are left for you to choose between.
- *Outline order* is that of the cleaned list. The left pane differs in one way: it gathers the
  bookmarks that are in no folder at its end.
- Folders is slow with hundreds of offered merges. A step takes 3 s for 300 among 9,000 bookmarks.

## Duplicates

Duplicates shows how the copies of a link differ, and you pick the one that stays, or keep them all.

- The fixed tracking tags that it lists are always ignored, and so is each of your own on its site.
  Three switches, all off at first, add http or https, a leading `www.`, and a slash that ends the path.
- Letter case, the order of parameters and anything after `#` always count, and so does all that looks
  like a tag inside a `javascript:` or `data:` address.
- A parameter that holds any kind of space, even one with no width, is never a tag. `%20` and `+`
  aren't spaces.
- Copies all stay, unless you pick one, if their titles differ and one has a `/`, `.`, `:` or `?` inside
  a word. That protects `https://a.com/My Files/1` and `https://a.com/My Files/2`, each alone on its
  row, which are read as one address with two titles. It misses `https://a.com/?q=leek soup` and
  `https://a.com/?q=leek pie`, so one of those is marked to go.
- A merge can still drop the copy that you picked, as an exact copy, and your choice doesn't pass to the
  one that's left.

### Tracking tags of your own

You can add a tag by its name and site, such as "aid on booking.com". Yours are listed in the order
added, each with a button that removes it.

- On its site it counts as a fixed tag does. It's struck out, and it counts against a copy when one is
  picked to stay. Its whole name has to match, in the same letter case.
- The site is the one that the outline shows, with any port, so `secure.booking.com` isn't
  `booking.com`. What you type for it is put in lower case, and loses one leading `www.`. Spaces around
  either field are dropped.
- A tag is refused, with a reason, unless its name is one or more ASCII letters, digits, `_`, `-` or
  `.`. So is one whose site is blank or holds any kind of space, `/`, `?`, `#` or `*`, and one that's
  already ignored on that site. What you typed stays.
- A tag misses an address that has `WWW.` or `HTTPS://` in capitals, or a capital that isn't ASCII in
  its site. So one can match `bücher.de`, but none can match `BÜCHER.de`.

## Strays

A stray is a bookmark that's in no folder, or only in *catch-all* folders such as "Unsorted" and
"Bookmarks bar", and that you haven't left in place. A catch-all is never suggested. "Imported From
Firefox" and "Unsorted Bookmarks" aren't catch-alls, so they can be.

Here, addresses are one link if they differ only by tracking tags, your own included, or by what the
three switches could ignore, even while those are off.

### Clues

A bookmark's clues are its site and the words of its title, or of its path if it has no title.

- Filler words aren't clues. The lists are English, so a filler in another language can count.
- Link shorteners and the listed *general* sites, such as YouTube, aren't clues, and nor are their
  paths. The name in a general site's address, such as "youtube", isn't a clue in any title.
- A title's *ending* follows its last ` - `, ` – `, ` — ` or ` | `. On a general site it gives no clues
  if it has that site's name anywhere, and for this rule alone ` : ` sets off an ending too. youtu.be
  also goes by "YouTube", x.com and twitter.com by each other's names, and the two newspapers by "New
  York Times" and "Guardian".
- Failing that, an ending gives no clues if it starts with any general site's name, or has "New York
  Times" or "Guardian" anywhere, as they're spelled here. This also holds on a link shortener, and for an
  address with no site. So on YouTube, `Paella - Daily Guardian Report` has only the clue "Paella", but
  `Paella - Daily Vimeo Report` has "Daily" and "Report" too.
- On a general site, but not on a link shortener, a title gives no clues if it's only the bookmark's own
  address, with or without its scheme or `www.`. Nor do the stock phrases "Free Download, Borrow, and
  Streaming" and "Dive into anything", as they're spelled here. A title can't show that a phrase is
  stock, so others can still count.
- Where two different words are needed, a word and its plural are one word, and so is a pair that's
  spelled like them, such as "tea" and "tease". An irregular plural, such as "mice" or "indices", is
  another word. Between titles not every plural matches, so "lens" in one misses "lenses" in another.

### Suggestions

Each suggested folder is shown beside the bookmarks that support it.

- A clue counts for a folder that has it in two different links, and has two thirds of its filed uses.
  A link is one use in each folder that it's saved in.
- Each different link there gives one point for a word and two for the site. A suggestion takes two
  links, three points, and twice the points of any folder beside it.
- The supporters also have to be credited with the site, or with two different words between them. A
  folder with one word still counts as a rival. If it has more points than the rest, the folder that
  holds it is suggested, or at the top there's "Too little evidence".
- "Not there" never hides a folder that you didn't turn down. It holds for the one that you said it of,
  through renaming, undo, redo and reloads, but doesn't follow that folder when it's merged into
  another. A folder that's made or pasted later is another folder, whatever its name.
- Strays is slow if hundreds of them each have a thousand supporters, since every step finds them all.

### Leftovers

A *leftover* is a stray with no suggestion on offer, for any reason.

- **Proposals.** A new folder is proposed for leftovers that share a site, or the same two different
  words, in at least three different links. Sites are grouped first. Of the rest, the pair of words
  with the most links takes its group, and so on. A tie goes to the pair whose first bookmark is
  earliest, and then to the first pair among that bookmark's words. "No thanks" keeps the members out
  of later proposals, and "File all" takes none.
- **Ticks.** Every leftover has a tick box, even if it's in a proposal. The filter looks for all that you
  type as one piece, ignoring case and accents, and a row that's filtered out loses its tick.
- **Filing** a proposal or the ticked rows is one step of undo. The bookmarks go at the folder's end in
  outline order, exact copies and all. A new folder goes at the end of the one that holds the first of
  them, unless a folder there has its name, ignoring case. A blank name or too deep a folder is
  refused. So is a catch-all, where they'd still be strays, but a row's own "Choose a folder" can move
  it anywhere.
- **Speed.** Proposals are found again whenever the leftovers change. With ten-word titles, that takes
  about 0.1 s for 1,000 leftovers and 0.4 s for 5,000. Ticking and filtering don't wait for it.

### Leaving a bookmark in place

- "Leave it here" stops a bookmark from counting as a stray, without making it evidence. The mark
  follows the bookmark, but counts only where it would be a stray. A merge or the outline can still move
  or remove it.
- Under Duplicates its row says "Left in place", and its copies are marked as if it weren't left.
- "Ask me again" takes back one bookmark's "Leave it here", "No thanks" and every "Not there".

## Removals and the cleaned list

Removals shows what went, from where and why, and lets you put a bookmark back. One whose folder has
been deleted is put back in no folder.

You can download the cleaned list as text, or as a file for a browser to import.

- In the text, a row that would be misread is written as `["title", "address"]`. A folder whose name
  would be read as a bookmark is written as `["re:Invent"]`. Both are read back as they were.
- In the file for a browser, a site with no scheme gets `http://` in front, even one with a port such as
  `nas.local:5000`. The text has it as pasted.

## Undo, saving and other tabs

Your *choices* are "Keep them all", the copy that you pick, "Not there", "No thanks" and "Leave it here".

- **Undo.** Ctrl+Z undoes a step and Ctrl+Shift+Z redoes it, up to 50 steps. A reload clears them, and so
  does a change to the list in another tab. Choices, switches and tags aren't steps, and undoing an edit
  or an addition doesn't take one back.
- **Replacing or clearing the list** starts a new record and forgets the choices, and undo brings both
  back. The switches and tags stay.
- **What's saved.** The list, its record, and your choices, switches and tags outlast a reload, and show
  in other tabs. So a reload never changes which copies are marked to go, or which suggestions are on
  offer. Ticks aren't saved, and nor is a name that you've typed for a proposal.
- **Room.** A browser gives about 5 MB. Past that, the page says that it couldn't save, so download your
  list before you reload. A tab that has missed nothing saves at its next step for which there's room.
- **No tab saves over another tab's work that it hasn't shown you.** A tab misses another's save if it's
  frozen, or has a change that it couldn't save. It then says that the list has changed in another tab,
  and saves neither the list nor its choices until it's reloaded. What it shows can still be tidied,
  and downloaded before that reload.

Saving has these limits:

- A browser has no lock on its storage, so if two tabs save within a few milliseconds, one may be lost.
- A tab that has failed to save a tag, and then missed another tab's, goes on saying only that it
  couldn't save. It doesn't save over the other's.
- If the browser is killed, the last minute's changes to the switches and tags may be lost.

## For programmers

    stet prove --thorough             # proves the claims
    stet test --thorough --scripts    # runs the tests, which need Chromium
    stet release                      # writes the site to site/dist

The rules and their proofs are in site/src/rules, and the views are in site/src. A view changes the list
through desk.stet, history.stet makes that a step of undo, and saving.stet keeps it in the browser. The
switches and tags are saved apart from the list, by ignored_parts.stet.

- Send a new edit through `changed` in changes.stet, and add it to the eight that app.stet has the
  compiler check.
- A new button under Strays or Duplicates has to call `desk.tidy`, and not `desk.apply`, or it will skip
  the check on what's left in place.
- Every save of the list has to go through `saving.show_and_save`. old_saves.tests has lists from
  earlier versions, which have to go on opening.
- Keep each spec function, model and written-out list in a test apart from the code that it checks,
  however alike they look. Their repetition is what catches a slip.

The page tests share helpers.tests, and app.tests runs the example above and tidies 5,000 bookmarks.
The files named `*_model.tests` compare edits, suggestions, proposals and choices with plain models,
though "No thanks" and "Leave it here" get only one fixed run. Other tests try random rows in 16
layouts, random escapes in a browser's file, two tabs whose saves fail or go unheard, and every filler,
general site and catch-all name.

### Stet's parts

The page uses the starter's look, panes, tree_view, data_table, code_view, undo, uploads, icons,
dialog, toasts, tabs, tooltips, shortcuts and combobox. These were left:

- **tree_view's `Movable` and the `Sortable` list** report a new position, so a drop onto a folder
  can't be told from one after its last child. The outline uses sortable's `dragging` helper instead.
- **data_table's `Search`** clears every tick when its text changes, so the leftovers have a plain
  field in its place.
- **combobox's `MultiSelect`** makes a chip of whatever is typed in its one field. A tag of your own
  takes two fields, and has to stay in them if it's refused.
- **diff_view** would show each moved bookmark as removed and added, and bury the real removals.
- **menus** weren't needed, since a row's few actions fit in a bar under the outline.
