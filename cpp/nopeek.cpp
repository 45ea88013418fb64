// Connects the classes in nopeek.hpp to the library's C interface. All of the search is in Stet.
#include "nopeek.hpp"

#include <exception>
#include <new>

#include "nopeek.h"

namespace nopeek {
namespace {

// One call of Tree::search. The library has one deal at a time, so this address serves as both its
// ViewId and its DealId.
struct Search {
  const View &view;
  int sides;

  // The deal may roll these even in its destructor, so they have to be declared before it.
  Dice dice{0};

  // Owning it here releases it even if the library stops for lack of memory.
  std::unique_ptr<Deal> deal{};
  bool has_weights = false;

  // These are lent to the library, which copies them before it asks anything else.
  std::vector<Move> moves{};
  std::vector<double> scores{}, weights{};

  std::exception_ptr thrown{};

  // An exception that unwound through the library would cost the caller its tree. So it's kept
  // here, and thrown again once the library has released the deal and returned.
  template <class Answer, class Ask>
  Answer guard(Answer failed, Ask ask) noexcept {
    try {
      return ask();
    } catch (...) {
      thrown = std::current_exception();
      return failed;
    }
  }
};

std::uint64_t id_of(Search &search) { return reinterpret_cast<std::uintptr_t>(&search); }

Search &search_at(std::uint64_t id) {
  return *reinterpret_cast<Search *>(static_cast<std::uintptr_t>(id));
}

template <class Answer>
Answer answer_of(std::uint8_t kind) {
  Answer answer{};
  answer.kind = kind;
  return answer;
}

[[noreturn]] void throw_problem(nopeek_Problem problem) {
  const nopeek_Str text = nopeek_explain(problem);
  const std::string message(text.data, text.size);
  switch (problem) {
    case nopeek_Problem_bad_settings: throw Error(Problem::bad_settings, message);
    case nopeek_Problem_unknown_side: throw Error(Problem::unknown_side, message);
    case nopeek_Problem_no_moves: throw Error(Problem::no_moves, message);
    case nopeek_Problem_deal_does_not_fit: throw Error(Problem::deal_does_not_fit, message);
    case nopeek_Problem_bad_scores: throw Error(Problem::bad_scores, message);
    case nopeek_Problem_bad_weights: throw Error(Problem::bad_weights, message);
    case nopeek_Problem_nothing_finished: throw Error(Problem::nothing_finished, message);
  }

  // That leaves game_failed, for which the game's own exception should have been thrown.
  throw std::logic_error("nopeek: " + message);
}

}  // namespace

// This is hidden because the C types in it are.
struct __attribute__((visibility("hidden"))) Tree::State {
  nopeek_Heap heap{};
  nopeek_Searcher searcher{};
  int sides = 0;

  // This frees the searcher too.
  ~State() { nopeek_free_heap(&heap); }

  // A call that stops leaves by longjmp, so `call` mustn't have anything to destroy.
  template <class Call>
  void run(Call call) {
    switch (nopeek_TRY(&heap, call())) {
      case nopeek_RETURNED: return;
      case nopeek_OUT_OF_MEMORY: throw std::bad_alloc();
      case nopeek_HEAP_BUSY: throw Error(Problem::tree_is_busy, "the tree is already searching");
      case nopeek_HEAP_LOST: throw Error(Problem::tree_is_lost, "an earlier call lost the tree");
      default: throw std::logic_error(std::string("nopeek: ") + nopeek_stopped());
    }
  }
};

Tree::Tree(int sides, std::uint64_t seed, const Settings &settings) : state_(new State) {
  nopeek_Settings given{};
  given.sides = sides;
  given.seed = seed;
  given.exploration = settings.exploration;
  given.max_moves = settings.max_moves;
  if (settings.look_ahead) given.look_ahead = {true, *settings.look_ahead};
  given.min_visits = settings.min_visits;

  nopeek_SearcherOrProblem made{};
  state_->run([&] { made = nopeek_Searcher_new(&given); });
  if (made.kind == nopeek_SearcherOrProblem_failed) throw_problem(made.failed);
  state_->searcher = made.ok;
  state_->sides = sides;
}

Tree::Tree(Tree &&) noexcept = default;
Tree &Tree::operator=(Tree &&) noexcept = default;
Tree::~Tree() = default;

// A call shares the state, since the game may replace or destroy the Tree in the middle of a search.
std::shared_ptr<Tree::State> Tree::state() const {
  if (!state_) throw Error(Problem::tree_is_lost, "the tree has been moved from");
  return state_;
}

Decision Tree::search(const View &view, std::uint32_t playouts) {
  const auto tree = state();
  std::vector<Move> moves;
  view.list_moves(moves);
  const nopeek_Choice player{view.side(), {moves.data(), moves.size(), 0}};

  // With this reserved, nothing can throw while we hold the library's list.
  Decision decision{};
  decision.alternatives.reserve(moves.size());

  Search search{view, tree->sides};
  nopeek_DecisionOrProblem answer{};
  tree->run([&] { answer = nopeek_Searcher_search(&tree->searcher, id_of(search), &player, playouts); });
  if (search.thrown) std::rethrow_exception(search.thrown);
  if (answer.kind == nopeek_DecisionOrProblem_failed) throw_problem(answer.failed);

  decision.move = answer.ok.move;
  decision.finished = answer.ok.finished;
  decision.estimated = answer.ok.estimated;
  decision.abandoned = answer.ok.abandoned;
  for (std::size_t at = 0; at < answer.ok.alternatives.size; at++) {
    const nopeek_Statistics &found = answer.ok.alternatives.data[at];
    decision.alternatives.push_back(
        {found.move, found.visits, found.available, found.mean_score, found.estimated});
  }

  tree->run([&] { nopeek_drop_Decision(&answer.ok); });
  return decision;
}

bool Tree::advance(int side, Move move) {
  const auto tree = state();
  nopeek_BoolOrProblem answer{};
  tree->run([&] { answer = nopeek_Searcher_advance(&tree->searcher, side, move); });
  if (answer.kind == nopeek_BoolOrProblem_failed) throw_problem(answer.failed);
  return answer.ok;
}

std::size_t Tree::size() const {
  const auto tree = state();
  std::int64_t size = 0;
  tree->run([&] { size = nopeek_Searcher_size(&tree->searcher); });
  return static_cast<std::size_t>(size);
}

// The library's Game port.
extern "C" {

nopeek_Deal nopeek_Game_deal(std::uint64_t view, std::uint64_t seed) {
  Search &search = search_at(view);
  return search.guard(answer_of<nopeek_Deal>(nopeek_Deal_failed), [&] {
    search.dice = Dice(seed);
    auto deal = search.view.deal(search.dice);
    if (!deal) return answer_of<nopeek_Deal>(nopeek_Deal_abandoned);

    search.has_weights = deal->has_playout_weights();
    search.deal = std::move(deal);
    auto answer = answer_of<nopeek_Deal>(nopeek_Deal_dealt);
    answer.dealt = id_of(search);
    return answer;
  });
}

nopeek_Turn nopeek_Game_turn(std::uint64_t id) {
  Search &search = search_at(id);
  const Deal &deal = *search.deal;
  return search.guard(answer_of<nopeek_Turn>(nopeek_Turn_failed), [&] {
    if (deal.is_over()) {
      search.scores.clear();
      for (int side = 0; side < search.sides; side++) search.scores.push_back(deal.score(side));
      auto answer = answer_of<nopeek_Turn>(nopeek_Turn_over);
      answer.over = {search.scores.data(), search.scores.size(), 0};
      return answer;
    }

    search.moves.clear();
    deal.list_moves(search.moves);
    auto answer = answer_of<nopeek_Turn>(nopeek_Turn_to_move);
    answer.to_move = {deal.side(), {search.moves.data(), search.moves.size(), 0}};
    return answer;
  });
}

nopeek_Weigh nopeek_Game_weigh(std::uint64_t id, nopeek_IntSlice moves) {
  Search &search = search_at(id);
  return search.guard(answer_of<nopeek_Weigh>(nopeek_Weigh_failed), [&] {
    if (!search.has_weights) return answer_of<nopeek_Weigh>(nopeek_Weigh_unweighted);

    search.weights.clear();
    for (std::size_t at = 0; at < moves.size; at++) {
      search.weights.push_back(search.deal->playout_weight(moves.data[at]));
    }

    auto answer = answer_of<nopeek_Weigh>(nopeek_Weigh_weighed);
    answer.weighed = {search.weights.data(), search.weights.size(), 0};
    return answer;
  });
}

nopeek_Estimate nopeek_Game_estimate(std::uint64_t id) {
  Search &search = search_at(id);
  return search.guard(answer_of<nopeek_Estimate>(nopeek_Estimate_failed), [&] {
    search.scores.clear();
    search.deal->playout_estimate(search.scores);
    if (search.scores.empty()) return answer_of<nopeek_Estimate>(nopeek_Estimate_declined);

    auto answer = answer_of<nopeek_Estimate>(nopeek_Estimate_estimated);
    answer.estimated = {search.scores.data(), search.scores.size(), 0};
    return answer;
  });
}

nopeek_Play nopeek_Game_play(std::uint64_t id, std::int64_t move) {
  Search &search = search_at(id);
  return search.guard<nopeek_Play>(nopeek_Play_failed, [&] {
    return search.deal->play(move) ? nopeek_Play_played : nopeek_Play_abandoned;
  });
}

void nopeek_Game_release(std::uint64_t id) { search_at(id).deal.reset(); }

}  // extern "C"
}  // namespace nopeek
