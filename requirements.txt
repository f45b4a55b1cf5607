# The glue uses only Python's standard library.
