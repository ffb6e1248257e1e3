# bulkalloc

A bulk allocator that places a whole batch of variable-sized requests at once, with the same offsets on any number of threads.
