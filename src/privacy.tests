// These play a scene twice, changing only the capacity notes, and fail if any route then sends a
// player something different. Unlike the proof, they find each export by themselves.
import calls { Edit }
import server/scenarios { Reply, TestClient, anonymous }
import server/two_worlds
import ./desk
import ./history
import ./main { play }
import ./moving
import ./requests
import ./scenes/accounts { joined, reset_a_password, signed_in }
import ./scenes/every_write { make_every_write }
import ./scenes/owls { three_owls }
import ./scenes/steps { add_servers }
import ./servers { Details, Headroom }

fn write_note(engineer: TestClient, id: Str, name: Str, headroom: Headroom, note: Str) -> Reply {
  noted = Details { name, headroom, note }
  engineer.post_call(Server.servers.update(id, Edit.of(Details { name }, noted)))
}

test "no player can tell what a note says, at any step from starting a group to moving"
    with scenarios {
  set_time_limit(5m)
  (at_home, on_offer) = each((Headroom.tight, Headroom.full), (Headroom.full, Headroom.plenty))
  two_worlds.run(play, worlds => {
    (admin, ann) = (signed_in("admin"), joined("ann"))
    server_ids = add_servers(admin, ["London", "Tokyo"])
    _ = worlds.secretly(owner: admin, outsiders: [copy ann], () => {
      _ = write_note(admin, server_ids["London"], "London", at_home, "x".repeat(500))
      write_note(admin, server_ids["Tokyo"], "Tokyo", on_offer, "Two racks are down")
    })

    make_every_write(ann, admin, server_ids)
  })
}

test "no player can tell what a capacity note says, even by moving to its server" with scenarios {
  set_time_limit(5m)
  two_worlds.run(play, worlds => {
    (owls, visitor) = (three_owls(:offered), anonymous())
    _ = worlds.secretly(owner: owls.admin, outsiders: [copy owls.ann, copy visitor], () => {
      write_note(owls.admin, owls.server_ids["Dallas"], "Dallas", :full, "Two racks are down")
    })

    for i, outsider in [copy owls.ann, copy visitor] {
      _ = outsider.post_call(Server.desk.decline(owls.at_desk(), "No."))
      _ = outsider.post_call(Server.moving.mark_failed(owls.at_desk(), "No."))
      _ = outsider.post_call(Server.requests.take_back(owls.id))
      _ = outsider.post_call(Server.history.page(owls.id, ""))
      reset_a_password(outsider, "spare{i}")
    }

    _ = owls.save_to_all()
    owls.agree(owls.ann)
    owls.accept(owls.ann)
    owls.carry_out()
  })
}
