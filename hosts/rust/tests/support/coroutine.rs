//! Coroutines that each have their own stack, made with glibc's `makecontext`.
use std::cell::Cell;
use std::ffi::c_int;
use std::ptr::null_mut;
use stet_rescale::{stet, Driver, ExponentRange, Reading};

const STACK_SIZE: usize = 1 << 20;

pub struct Coroutine<'a>(*mut State<'a>);

// SAFETY: The job is Send, and the tests keep nothing of their thread's across a pause.
unsafe impl Send for Coroutine<'_> {}

struct State<'a> {
    own: Context,
    resumer: Context,
    stack: Vec<u8>,
    job: Option<Box<dyn FnOnce() + Send + 'a>>,
    has_ended: bool,
}

/// A `ucontext_t`, with room to spare after its first fields.
#[repr(C, align(16))]
struct Context {
    flags: u64,
    link: *mut Context,
    stack: *mut u8,
    stack_flags: c_int,
    stack_size: usize,
    rest: [u8; 8192],
}

extern "C" {
    fn getcontext(context: *mut Context) -> c_int;
    fn makecontext(context: *mut Context, start: unsafe extern "C" fn(), count: c_int, ...);
    fn swapcontext(from: *mut Context, to: *const Context) -> c_int;
}

thread_local!(static RUNNING: Cell<*mut State<'static>> = const { Cell::new(null_mut()) });

impl<'a> Coroutine<'a> {
    pub fn new(job: impl FnOnce() + Send + 'a) -> Self {
        // SAFETY: Zeros are a valid Context, and the state stays where it is until it's dropped.
        unsafe {
            let [own, resumer] = std::mem::zeroed::<[Context; 2]>();
            let (stack, job) = (vec![0; STACK_SIZE], Some(Box::new(job) as _));
            let state =
                Box::into_raw(Box::new(State { own, resumer, stack, job, has_ended: false }));
            assert_eq!(getcontext(&raw mut (*state).own), 0);
            (*state).own.link = &raw mut (*state).resumer;
            (*state).own.stack = (*state).stack.as_mut_ptr();
            (*state).own.stack_size = STACK_SIZE;
            makecontext(&raw mut (*state).own, start, 0);
            Coroutine(state)
        }
    }

    /// Runs the job until it pauses or ends.
    pub fn resume(&mut self) {
        RUNNING.set(self.0.cast());
        // SAFETY: A job that hasn't ended is at its start or in `pause`.
        unsafe {
            assert!(!(*self.0).has_ended);
            swapcontext(&raw mut (*self.0).resumer, &raw const (*self.0).own);
        }
    }
}

impl Drop for Coroutine<'_> {
    fn drop(&mut self) {
        // SAFETY: `new` boxed it, and nothing can resume it now.
        drop(unsafe { Box::from_raw(self.0) });
    }
}

unsafe extern "C" fn start() {
    let state = RUNNING.get();
    (*state).job.take().unwrap()();
    (*state).has_ended = true;
}

/// Goes back to whoever resumed this coroutine. Only a job may call it.
#[inline(never)] // The thread may differ from one pause to the next.
fn pause() {
    let state = RUNNING.get();
    // SAFETY: The resumer is waiting in `resume`.
    unsafe { swapcontext(&raw mut (*state).own, &raw const (*state).resumer) };
}

/// Yields once, as if waiting for its sensor, and then answers 12e-1.
pub struct SlowSensor;

impl Driver for SlowSensor {
    fn read(&self, _range: ExponentRange) -> Result<Reading, stet::BoxError> {
        pause();
        Ok(Reading { mantissa: 12, exponent: -1 })
    }
}
