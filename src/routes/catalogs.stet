// The group's chains, countries and record types.
import json { Json }
import server/http { Request, Response, Staff }
import server/verbs { Verbs }
import ../names { Slug, Title }
import ../state { Catalog, Entry, database }

pub fn add_routes(edit router: http.Router<Text>) {
  router.write("PUT /chains/:id", (caller: Staff<Text>, request: Request, id: Slug, new: Named) => {
    save(caller, request, :chains, id, new)
  })
}

data Named is Json { name: Title }
data EntryView is Json { id: Text, name: Text }

fn save(caller: Staff<Text>, request: Request, catalog: Catalog, id: Slug, new: Named) -> Response {
  database.write(request, caller, (state, _) => {
    status: u16 = if state.entries.has((catalog.name, id)) { 200 } else { 201 }
    state.entries.put((catalog.name, id), Entry { name: new.name })
    http.json_of(status, EntryView { id, name: new.name })
  })
}
