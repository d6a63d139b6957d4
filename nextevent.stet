// Chooses which of many competing random events happens next, and when, by the next-reaction
// method.
//
// Declare counters and events in a Model, and run it in a Simulation with your own random numbers.

pub module

import ./src/counts
import ./src/gauge
import ./src/model
import ./src/random_source
import ./src/recorder
import ./src/run_error
import ./src/simulation
import ./src/snapshot
import ./src/summary

// Declaring a system.
pub type Model = model.Model
pub type Amounts = model.Amounts
pub type Event = model.Event
pub type Delayed = model.Delayed
pub type Interruption = model.Interruption
pub type Change = model.Change
pub type ModelError = model.ModelError

// Supplying random numbers. A `random.Rng` is a RandomSource, and so is a list of Numbers.
pub trait RandomSource = random_source.RandomSource
pub type Numbers = random_source.Numbers

// Running it.
pub type Simulation<Source: RandomSource> = simulation.Simulation<Source>
pub type Count = counts.Count
pub type Step = simulation.Step
pub type Happening = recorder.Happening
pub type Cause = recorder.Cause
pub type History = simulation.History
pub type Ending = simulation.Ending
pub type Snapshot = snapshot.Snapshot
pub type Summary = summary.Summary
pub type Figures<Value: gauge.Level> = gauge.Figures<Value>
pub type Limit = simulation.Limit
pub type Stopped = simulation.Stopped
pub type RunError = run_error.RunError
