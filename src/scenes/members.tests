// Joining, logging in and out, and roles.
import server/scenarios { anonymous, kill, start }
import ../main { with_server }
import ./helpers { give_role, log_in, next_task, save, sign_up, with_site }

with scenarios

test "a coordinator approves newcomers, but can't outrank anyone" {
  with_server(() => {
    (root, cy, ann) = (log_in("root"), sign_up("cy"), sign_up("ann"))
    expect give_role(ann, "ann", "volunteer").status() == 403
    expect give_role(root, "cy", "coordinator").status() == 200
    expect give_role(cy, "ann", "volunteer").status() == 200
    expect cy.get("/members").contains(`{"name":"ann","role":"volunteer"}`)
    expect give_role(cy, "ann", "admin").status() == 403
    expect give_role(cy, "root", "newcomer").status() == 403
    expect give_role(cy, "nobody", "volunteer").status() == 404
    expect ann.get("/members").status() == 403
  })
}

test "a volunteer who is dismissed can't report, and nor can one who has logged out" {
  with_site(["/a"], (root, ann) => {
    task = next_task(ann)
    _ = give_role(root, "ann", "newcomer")
    expect save(ann, task, "f").status() == 403
    _ = give_role(root, "ann", "volunteer")
    _ = ann.post("/logout", "")
    expect save(ann, task, "f").status() == 401
    expect save(log_in("ann"), task, "f").status() == 200
  })
}

test "a new ADMIN_PASSWORD doesn't change the admin's password, and /healthz needs none" {
  with_server(() => {
    _ = log_in("root")
    kill()
    start(["ADMIN_NAME=root", "ADMIN_PASSWORD=a new password"])
    expect anonymous().post("/login", `{"name":"root","password":"root password"}`).status() == 200
    expect anonymous().post("/login", `{"name":"root","password":"a new password"}`).status() == 401
    expect anonymous().get("/healthz").status() == 200
  })
}
