// Who may do what. The designer is the server's staff, so her routes take an `http.Staff`.
pub const designer_role = 2
