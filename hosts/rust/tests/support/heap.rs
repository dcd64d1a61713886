//! Uses up one thread's heap, by standing in for glibc's allocator in the whole test program.
//!
//! `stet::Limits::memory` won't do for that, since it only counts what the Stet code allocates. Nor
//! will a Rust allocator, since Stet's runtime calls `malloc` and `mmap` itself.
use std::cell::Cell;
use std::ffi::{c_int, c_void};
use std::hint::black_box;
use std::ptr::null_mut;

thread_local!(static IS_USED_UP: Cell<bool> = const { Cell::new(false) });

/// Does the work with every request for memory refused. A failed assertion needs memory to say so,
/// so return the answers and check them afterward.
pub fn used_up<T>(work: impl FnOnce() -> T) -> T {
    IS_USED_UP.set(true);
    let had_a_byte = black_box(&mut Vec::<u8>::new()).try_reserve_exact(1).is_ok();
    let answer = work();
    IS_USED_UP.set(false);
    assert!(!had_a_byte, "the heap wasn't used up");
    answer
}

type Block = *mut c_void;

const ENOMEM: c_int = 12;
const MAP_FAILED: Block = usize::MAX as Block;

extern "C" {
    fn __libc_malloc(size: usize) -> Block;
    fn __libc_calloc(count: usize, size: usize) -> Block;
    fn __libc_realloc(block: Block, size: usize) -> Block;
    fn __libc_memalign(align: usize, size: usize) -> Block;
    fn mmap64(at: Block, size: usize, access: c_int, flags: c_int, fd: c_int, from: i64) -> Block;
}

fn unless_used_up(allocate: impl FnOnce() -> Block) -> Option<Block> {
    (!IS_USED_UP.get()).then(allocate)
}

#[no_mangle]
unsafe extern "C" fn malloc(size: usize) -> Block {
    unless_used_up(|| __libc_malloc(size)).unwrap_or(null_mut())
}

#[no_mangle]
unsafe extern "C" fn calloc(count: usize, size: usize) -> Block {
    unless_used_up(|| __libc_calloc(count, size)).unwrap_or(null_mut())
}

#[no_mangle]
unsafe extern "C" fn realloc(block: Block, size: usize) -> Block {
    unless_used_up(|| __libc_realloc(block, size)).unwrap_or(null_mut())
}

#[no_mangle]
unsafe extern "C" fn posix_memalign(block: *mut Block, align: usize, size: usize) -> c_int {
    *block = unless_used_up(|| __libc_memalign(align, size)).unwrap_or(null_mut());
    if (*block).is_null() {
        ENOMEM
    } else {
        0
    }
}

#[no_mangle]
unsafe extern "C" fn mmap(
    at: Block,
    size: usize,
    access: c_int,
    flags: c_int,
    fd: c_int,
    from: i64,
) -> Block {
    unless_used_up(|| mmap64(at, size, access, flags, fd, from)).unwrap_or(MAP_FAILED)
}
