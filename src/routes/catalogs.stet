// The group's chains, countries and record types.
import json { Json }
import server/http { Request, Response, SignedIn, Staff }
import server/verbs { Verbs }
import ../access
import ../names { Slug, Title }
import ../state { Catalog, Entry, database }
import ./ids { own_id }
import ./paging { PageView, Paging, page_view }

pub fn add_routes(edit router: http.Router<Text>) {
  router.read("GET /chains", (caller: SignedIn<Text>, request: Request, wanted: Paging) => {
    list(caller, request, :chains, wanted)
  })

  router.read("GET /countries", (caller: SignedIn<Text>, request: Request, wanted: Paging) => {
    list(caller, request, :countries, wanted)
  })

  router.read("GET /types", (caller: SignedIn<Text>, request: Request, wanted: Paging) => {
    list(caller, request, :types, wanted)
  })

  router.write("PUT /chains/:id", (by: Staff<Text>, request: Request, id: Str, new: Named) => {
    save(by, request, :chains, own_id(id), new)
  })

  router.write("PUT /countries/:id", (by: Staff<Text>, request: Request, id: Str, new: Named) => {
    save(by, request, :countries, own_id(id), new)
  })

  router.write("PUT /types/:id", (by: Staff<Text>, request: Request, id: Str, new: Named) => {
    save(by, request, :types, own_id(id), new)
  })
}

data Named is Json { name: Title }
data EntryView is Json { id: Text, name: Text }

fn list(
  caller: SignedIn<Text>,
  request: Request,
  catalog: Catalog,
  wanted: Paging,
) -> PageView<EntryView> {
  database.read(request, state => {
    access.check_appointed(state, caller)
    entries = state.entries.all().under(catalog.name)
    page_view(entries.page(wanted.from, wanted.limit, ((_, id), entry) => EntryView {
      id,
      name: entry.name,
    }))
  })
}

fn save(caller: Staff<Text>, request: Request, catalog: Catalog, id: Slug, new: Named) -> Response {
  database.write(request, caller, (state, _) => {
    is_new = not state.lists(catalog, id)
    state.entries.put((catalog.name, id), Entry { name: new.name })
    http.json_of(if is_new { 201 } else { 200 }, EntryView { id, name: new.name })
  })
}
