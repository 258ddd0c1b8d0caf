// An account is removed while one of its requests is on its way, or waiting for its turn.
import keys
import tasks
import server/scenarios
import ./scene { office, with_server }
import ./writes { Lock, Write, everything, hold, set_up }

with scenarios
with Keys, keys.KeyChecks = scene.test_keys()

fn remove_account_1_after(time: Duration) {
  scenarios.wait(time)
  expect office().delete("/accounts/1").status() == 204
}

fn Write.any_role(self) -> Str {
  if @is_in_a_store() { each("head_office", "manager") } else { "head_office" }
}

test "a write whose body is still on its way is refused once its account is removed" {
  set_time_limit(5m)
  write = each(Write.all)
  role = write.any_role()
  with_server(() => {
    leaver = set_up(role)
    before = everything()
    (status, _) =
      tasks.all(() => write.send(leaver.with_slow_body(2s)), () => remove_account_1_after(1s))
    expect status == 401 and everything() == before

    // Nothing else was wrong with it.
    expect write.send(office()) is 200..=204 and everything() != before
  })
}

test "a write that's waiting for its turn is refused once its account is removed" {
  set_time_limit(5m)
  write = each(Write.all.filter(write => write.takes_turns()))
  role = write.any_role()
  lock: Lock = if write.is_in_a_store() { each(Lock.all) } else { :catalog }
  with_server(() => {
    leaver = set_up(role)
    before = everything()
    (_, status, _) = tasks.all(
      () => hold(lock, 600ms),
      () => write.send(leaver.with_slow_body(200ms)),
      () => remove_account_1_after(400ms),
    )

    expect status == 401 and everything() == before
  })
}
