// Builds one best record from several records that are known to describe the same thing.

pub module

import ./policy

pub type Field = policy.Field
pub type Rule = policy.Rule
pub type Policy = policy.Policy
pub type PolicyError = policy.PolicyError
