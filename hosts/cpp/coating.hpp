// A thin C++20 layer over the generated coating.h, whose structs it uses as they are. Results free
// themselves, and a refusal is an exception.
#pragma once

#include <concepts>
#include <memory>
#include <span>
#include <stdexcept>
#include <string>
#include <vector>

#include "coating.h"

namespace coating {

// Lends a vector to the library as one of its lists. Nothing is copied, so the vector has to keep
// its place and size until the last call that uses the list.
template <class T> class lend {
 public:
  explicit lend(const std::vector<T>& items) : items_(items) {}
  explicit lend(const std::vector<T>&&) = delete;

  // A capacity of 0 tells the library that the memory is the caller's, and it never writes there.
  template <class List>
    requires std::same_as<decltype(List::data), T*>
  operator List() const {
    return {.data = const_cast<T*>(items_.data()), .size = items_.size(), .capacity = 0};
  }

 private:
  std::span<const T> items_;
};

// Lets you loop over one of the library's lists.
template <class List> auto items(const List& list) {
  return std::span<const std::remove_pointer_t<decltype(list.data)>>(list.data, list.size);
}

// Each call has a heap of its own, which holds everything that the library made for it.
struct FreeHeap {
  void operator()(coating_Heap* heap) const { coating_free_heap(heap); delete heap; }
};

// coating.h hides its types from the dynamic linker, and a class that holds one has to match.
struct [[gnu::visibility("hidden")]] Drop {
  std::unique_ptr<coating_Heap, FreeHeap> heap;

  template <class T> void operator()(T* result) { heap.reset(); delete result; }
};

// Owns a result. The lists inside it last only as long as this does, even after a `release`.
template <class T> using Owned = std::unique_ptr<T, Drop>;

namespace detail {

// Without coating_TRY, running out of memory or passing an unknown `kind` would abort the process.
template <class Call> auto attempt(Call call) {
  Owned<decltype(call())> result(new decltype(call()));
  auto& heap = result.get_deleter().heap;
  heap.reset(new coating_Heap{});
  if (coating_TRY(heap.get(), *result = call()) != coating_RETURNED) {
    throw std::runtime_error(coating_stopped());
  }

  return result;
}

}  // namespace detail

inline std::string describe(const coating_Problem& problem) {
  const auto text = detail::attempt([&] { return coating_describe(&problem); });
  return {text->data, text->size};
}

struct [[gnu::visibility("hidden")]] Refused : std::runtime_error {
  explicit Refused(const coating_Problem& why) : runtime_error(describe(why)), problem(why) {}
  coating_Problem problem;
};

namespace detail {

template <class Call> auto run(int ok_kind, Call call) {
  auto result = attempt(call);
  if (result->kind != ok_kind) throw Refused(result->failed);
  return Owned<decltype(result->ok)>(new auto(result->ok), std::move(result.get_deleter()));
}

}  // namespace detail

inline Owned<coating_PointList> spectrum(const coating_Design& design, const coating_Light& light) {
  return detail::run(coating_PointListOrProblem_ok, [&] {
    return coating_spectrum(&design, &light);
  });
}

inline Owned<coating_Report> assess(const coating_Design& design,
                                    std::span<const coating_Requirement> requirements) {
  return detail::run(coating_ReportOrProblem_ok, [&] {
    return coating_assess(&design, {requirements.data(), requirements.size()});
  });
}

inline Owned<coating_Estimate> estimate_yield(const coating_Design& design,
                                              std::span<const coating_Requirement> requirements,
                                              const coating_Plan& plan) {
  return detail::run(coating_EstimateOrProblem_ok, [&] {
    return coating_estimate_yield(&design, {requirements.data(), requirements.size()}, &plan);
  });
}

inline Owned<coating_F64List> batch_thicknesses(const coating_Design& design,
                                                const coating_Batch& batch) {
  return detail::run(coating_F64ListOrProblem_ok, [&] {
    return coating_batch_thicknesses(&design, &batch);
  });
}

}  // namespace coating
