// Builds one best record from several records that are known to describe the same thing.

pub module
