# Shared Chunk Store

An HTTP service that cuts uploads at boundaries chosen by their content, stores repeated chunks once
and reports what deleting any group of files would free.
