// Simulates a tax tribunal's list, to show whether pausing similar appeals behind a test case
// shortens its backlog.
