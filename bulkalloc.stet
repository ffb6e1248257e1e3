// A bulk allocator, which places a whole batch of requests at once.

pub module
