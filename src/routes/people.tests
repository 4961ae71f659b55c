import tasks
import server/scenarios
import ../scenes { id_of, manager, put_room, set_up_group, sign_up, with_server }

test "an account sees the group only while it holds a post" with scenarios {
  with_server(() => {
    (admin, ann) = (set_up_group(), sign_up("ann"))
    posts = "/people/{id_of(ann)}/posts"
    expect ann.get("/chains").status() == 403
    expect ann.put("{posts}/chain:lux", "").status() == 403
    expect ann.put("{posts}/group", "").status() == 403
    expect admin.put("{posts}/chain:nowhere", "").status() == 404

    expect admin.put("{posts}/chain:lux", "").status() == 204
    expect ann.get("/me").json_at("posts") == `["chain:lux"]`
    expect ann.get("/chains").int_at("items.size") == 2
    expect ann.put("{posts}/group", "").status() == 403
    expect ann.delete("/people/{id_of(admin)}/posts/group").status() == 403
    expect admin.get("/people").int_at("items.size") == 2

    expect admin.delete("{posts}/chain:lux").status() == 204
    expect admin.delete("{posts}/chain:lux").status() == 404
    expect ann.get("/chains").status() == 403
  })
}

test "a dismissed administrator can't get an earlier reply by repeating a write" with scenarios {
  with_server(() => {
    root = set_up_group()
    ann = manager(root, "ann", "group").with_header("idempotency-key", "first")
    expect put_room(ann, "paris", "1", `{}`).status() == 201
    expect root.delete("/people/{id_of(ann)}/posts/group").status() == 204
    expect put_room(ann, "paris", "1", `{}`).text_at("error") == "role_lowered"
  })
}

test "one administrator is left when two dismiss each other at once" with scenarios {
  with_server(() => {
    root = set_up_group()
    admins = [root, manager(root, "ann", "group")]
    posts = admins.map(admin => "/people/{id_of(admin)}/posts/group")
    expect root.delete(posts[0]).status() == 409

    statuses =
      simulate(only: [], () => tasks.map_index(2, i => admins[i].delete(posts[1 - i]).status()))
    expect statuses.sorted() == [204, 403]
  })
}
