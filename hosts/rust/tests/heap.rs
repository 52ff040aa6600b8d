//! `feed` is proved to leave the heap alone, but the code that carries a call to it isn't. That code
//! doesn't go through Rust's allocator, so this counts calls of glibc's.
#![cfg(all(target_os = "linux", target_env = "gnu"))]

use hedge::demo;
use std::{cell::Cell, ffi::c_void, thread};
use stet_onsets::{Band, Clip, ClipSettings, Clipper, Detector, Settings};

thread_local!(static HEAP_CALLS: Cell<usize> = const { Cell::new(0) });

macro_rules! count_calls {
    ($name:ident, $real:ident, ($($parameter:ident: $type:ty),*) -> $result:ty) => {
        #[no_mangle]
        unsafe extern "C" fn $name($($parameter: $type),*) -> $result {
            extern "C" {
                fn $real($($parameter: $type),*) -> $result;
            }
            HEAP_CALLS.set(HEAP_CALLS.get() + 1);
            $real($($parameter),*)
        }
    };
}

count_calls!(malloc, __libc_malloc, (size: usize) -> *mut c_void);
count_calls!(calloc, __libc_calloc, (count: usize, size: usize) -> *mut c_void);
count_calls!(realloc, __libc_realloc, (pointer: *mut c_void, size: usize) -> *mut c_void);
count_calls!(free, __libc_free, (pointer: *mut c_void) -> ());

/// A thread's first call is the one that's likeliest to allocate.
fn heap_calls_on_a_new_thread(work: impl FnOnce() + Send) -> usize {
    let counted = || {
        let before = HEAP_CALLS.get();
        work();
        HEAP_CALLS.get() - before
    };
    thread::scope(|scope| scope.spawn(counted).join().unwrap())
}

#[test]
fn feeding_blocks_of_any_length_leaves_the_heap_alone() {
    let samples = demo::samples();
    let settings = Settings::with_defaults(Band { low_hz: 3_000, high_hz: 5_000 });
    let mut detector = Detector::new(demo::SAMPLE_RATE, &settings).unwrap();
    let mut onsets = vec![0; detector.room_for(samples.len()).unwrap()];
    let while_feeding = heap_calls_on_a_new_thread(|| {
        for size in [0, 1, 256, 1_000, samples.len()] {
            detector.feed(&samples[..size], &mut onsets).unwrap();
            detector.threshold().unwrap();
        }
    });
    assert_eq!(while_feeding, 0);

    // The count does notice the library's use of the heap.
    assert!(heap_calls_on_a_new_thread(|| drop(Detector::new(demo::SAMPLE_RATE, &settings))) > 0);
}

#[test]
fn getting_clips_leaves_the_heap_alone() {
    let samples = demo::samples();
    let settings = Settings::with_defaults(Band { low_hz: 3_000, high_hz: 5_000 });
    for shortest_ms in [0, 2_000] {
        let lengths = ClipSettings { shortest_ms, ..ClipSettings::with_defaults() };
        let mut clipper = Clipper::new(demo::SAMPLE_RATE, &settings, &lengths).unwrap();
        let mut onsets = vec![0; clipper.room_for(samples.len()).unwrap()];
        let mut clips = vec![Clip::with_defaults(0, 0); clipper.room_for_clips(samples.len()).unwrap()];
        let (mut given, mut pending) = (0, 0);
        let while_feeding = heap_calls_on_a_new_thread(|| {
            for size in [0, 1, 256, 1_000, samples.len(), 50_000] {
                given += clipper.feed(&samples[..size], &mut onsets, &mut clips).unwrap().clip_count;
                pending += clipper.pending(&mut clips).unwrap();
            }
        });
        assert_eq!((while_feeding, given, pending), (0, 3, 1));
    }
}
