// Shares out packs with fixed assortments among recipients who need different mixes.

pub module

import ./src/requests

pub type Count = requests.Count
pub type Need = requests.Need
pub type PackType = requests.PackType
pub type Problem = requests.Problem
pub type Recipient = requests.Recipient
pub type Request = requests.Request
pub type Seal = requests.Seal
