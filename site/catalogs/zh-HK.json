{
  "site/src/words.Say.app_name: Fittings for Your Flat": "屋苑配件通",
  "site/src/words.Say.account_menu: Account": "帳戶",
  "site/src/words.Say.your_account: Your account": "你的帳戶",
  "site/src/words.Say.sign_out: Sign out": "登出",
  "site/src/words.Say.go_home: Go to the first page": "返回首頁",
  "site/src/words.Say.left_hand: Left-hand": "左款",
  "site/src/words.Say.right_hand: Right-hand": "右款",
  "site/src/words.Say.either_hand: Fits either side": "左右通用",
  "site/src/words.Say.cancel: Cancel": "取消",
  "site/src/words.Say.entrance: Entrance": "大門",
  "site/src/words.Say.living_room: Living room": "客廳",
  "site/src/words.Say.kitchen: Kitchen": "廚房",
  "site/src/words.Say.bathroom: Bathroom": "浴室",
  "site/src/words.Say.main_bedroom: Main bedroom": "主人房",
  "site/src/words.Say.second_bedroom: Second bedroom": "睡房二",
  "site/src/words.Say.third_bedroom: Third bedroom": "睡房三",
  "site/src/words.Say.balcony: Balcony": "露台",
  "site/src/words.Say.block: Block": "大廈",
  "site/src/words.Say.floor: Floor": "樓層",
  "site/src/words.Say.flat: Flat": "單位",
  "site/src/words.Say.ground_floor: G/F": "地下",
  "site/src/words.Say.upper_floor: {floor}/F": "{floor}樓",
  "site/src/words.Say.address: Flat {flat}, {floor}, {block}": "{block} {floor} {flat}室",
  "site/src/words.Say.where_you_live: Where do you live?": "你住在哪個單位？",
  "site/src/words.Say.why_we_ask: Your block, floor and flat tell us the size and the hand of every fitting in your home.": "憑大廈、樓層及單位，我們便知道你家中每件配件的尺寸及左右款。",
  "site/src/words.Say.being_checked: The office is checking that you live at {address}. You can order as soon as that's done. If that's the wrong flat, choose again below.": "管理處正在核實你是否住在{address}，核實後即可訂購。如選錯單位，請在下面重新選擇。",
  "site/src/words.Say.not_registered: The office doesn't have you down as living at {address}. Choose your flat again, or ask at the counter.": "管理處沒有你住在{address}的紀錄。請重新選擇單位，或向櫃台查詢。",
  "site/src/words.Say.no_blocks: The office hasn't added the estate's blocks yet.": "管理處尚未加入大廈資料。",
  "site/src/words.Say.this_is_my_flat: This is my flat": "這是我的單位",
  "site/src/words.Say.my_flat: My flat": "我的單位",
  "site/src/words.Say.what_needs_replacing: What needs replacing? Show us where it is, and we'll find the part that fits.": "有甚麼需要更換？告訴我們位置，我們會找出合用的零件。",
  "site/src/words.Say.choose_room: Choose a room": "選擇房間",
  "site/src/words.Say.choose_fitting: {room}: choose a fitting": "{room}：選擇配件",
  "site/src/words.Say.flat_is_mirrored: Your flat is a mirror image, so we swap left and right for you.": "你的單位屬鏡像間隔，我們會為你對調左右款。",
  "site/src/words.Say.only_a_sketch: This sketch isn't your real floor plan.": "此圖只作示意，並非實際平面圖。",
  "site/src/words.Say.no_fittings: The office hasn't recorded your flat's fittings yet. Please ask at the counter.": "管理處尚未記錄你單位的配件，請向櫃台查詢。",
  "site/src/words.Say.renovated_away: This was changed in a renovation, and we have no part for it.": "此配件已在裝修時改動，我們沒有相應零件。",
  "site/src/words.Say.back_to_flat: Back to my flat": "返回我的單位",
  "site/src/words.Say.part_that_fits: The part that fits": "合用的零件",
  "site/src/words.Say.size: Size": "尺寸",
  "site/src/words.Say.hand: Hand": "左右款",
  "site/src/words.Say.part_number: Part number": "零件編號",
  "site/src/words.Say.price_each: Price each": "單價",
  "site/src/words.Say.because_exception: The office has recorded this part for your flat alone, in place of the standard one.": "管理處已為你的單位另行記錄這款零件，以取代標準款。",
  "site/src/words.Say.because_layout: This is the standard part for your flat's layout on your floor.": "這是你所住樓層及間隔的標準零件。",
  "site/src/words.Say.because_mirrored_left: Your flat is a mirror image of the standard layout, so it takes the left-hand version.": "你的單位與標準間隔左右相反，所以要用左款。",
  "site/src/words.Say.because_mirrored_right: Your flat is a mirror image of the standard layout, so it takes the right-hand version.": "你的單位與標準間隔左右相反，所以要用右款。",
  "site/src/words.Say.because_mirrored_same: Your flat is a mirror image of the standard layout, but this part is the same either way.": "你的單位與標準間隔左右相反，但這款零件左右通用。",
  "site/src/words.Say.looks_different: If yours looks different, bring the old one or a photo to the counter, and we'll correct our records.": "如與你家中的不同，請帶舊零件或相片到櫃台，我們會更正紀錄。",
  "site/src/words.Say.my_orders: My orders": "我的訂單",
  "site/src/words.Say.no_orders: You haven't ordered anything yet.": "你還未訂購任何零件。",
  "site/src/words.Say.find_a_part: Find a part": "尋找零件",
  "site/src/words.Say.order_it: Order it": "訂購",
  "site/src/words.Say.how_many: How many": "數量",
  "site/src/words.Say.total: Total": "總額",
  "site/src/words.Say.place_order: Place order": "確認訂購",
  "site/src/words.Say.pay_at_counter: You'll pay when you collect it from the estate office.": "到管理處領取時才付款。",
  "site/src/words.Say.in_stock: In stock": "有現貨",
  "site/src/words.Say.out_of_stock: Out of stock, so it will take longer": "暫時缺貨，需時較長",
  "site/src/words.Say.already_ordered: You already have order {number} for this fitting.": "你已就此配件下了訂單 {number}。",
  "site/src/words.Say.order_number: Order {number}": "訂單 {number}",
  "site/src/words.Say.what_was_ordered: What was ordered": "已訂購的零件",
  "site/src/words.Say.history: History": "紀錄",
  "site/src/words.Say.status: Status": "狀態",
  "site/src/words.Say.ordered_for: For": "訂購人",
  "site/src/words.Say.stage_placed: Ordered": "已訂購",
  "site/src/words.Say.stage_ready: Ready to collect": "可以領取",
  "site/src/words.Say.stage_collected: Collected": "已領取",
  "site/src/words.Say.stage_cancelled: Cancelled": "已取消",
  "site/src/words.Say.cancelled_because: Cancelled: {reason}": "已取消：{reason}",
  "site/src/words.Say.we_have_your_order: We have your order. We'll email you when it's ready to collect.": "我們已收到你的訂單，可以領取時會以電郵通知你。",
  "site/src/words.Say.come_and_collect: It's ready. Ask for order {number} at the estate office, and pay {total} there.": "零件已備妥。請到管理處報上訂單編號 {number}，並繳付 {total}。",
  "site/src/words.Say.cancel_order: Cancel order": "取消訂單",
  "site/src/words.Say.ask_to_cancel: Cancel this order?": "要取消這張訂單嗎？",
  "site/src/words.Say.yes_cancel: Yes, cancel it": "是，取消訂單",
  "site/src/words.Say.no_keep: No, keep it": "不，保留訂單",
  "site/src/words.Say.check_the_part: Check the part": "請核對零件",
  "site/src/words.Say.records_changed: Our records for this flat have changed": "此單位的紀錄已更改",
  "site/src/words.Say.part_was_kept: Kept the part that was ordered": "已選擇保留原先訂購的零件",
  "site/src/words.Say.part_was_switched: Switched from {was} to {now}": "已由 {was} 改為 {now}",
  "site/src/words.Say.size_was_kept: Kept {number} at {was}, after its size changed to {now}": "{number} 的尺寸改為 {now} 後，已選擇保留原先的 {was}",
  "site/src/words.Say.size_was_switched: Switched {number} to its new size, from {was} to {now}": "已改用 {number} 的新尺寸，由 {was} 改為 {now}",
  "site/src/words.Say.no_size: (no size given)": "（未註明尺寸）",
  "site/src/words.Say.pitch: The estate office's spare parts counter. Tell us the room and the fitting, and we'll work out the size and the hand from your block, floor and flat.": "管理處的零件櫃台。只需選擇房間及配件，我們便會按你的大廈、樓層及單位，找出正確的尺寸及左右款。",
  "site/src/words.Say.what_fits_now: What we now think fits": "按最新紀錄合用的零件",
  "site/src/words.Say.records_now_give: The order hasn't been changed. If you switch to the other part, its total will be {total}.": "訂單並未更改。如改用另一款零件，總額將為 {total}。",
  "site/src/words.Say.records_give_nothing: The order hasn't been changed, but we no longer list a part for this fitting, so it may not fit.": "訂單並未更改，但此配件已沒有相應的零件紀錄，所訂零件可能不合用。",
  "site/src/words.Say.switch_part: Switch to this part": "改用這款零件",
  "site/src/words.Say.keep_part: Keep this part": "保留這款零件",
  "site/src/words.Say.returns: Returns": "退貨",
  "site/src/words.Say.taken_back: {quantity} taken back: {reason}": "已退回 {quantity} 件：{reason}",
  "site/src/words.Say.refunded: {amount} refunded": "已退款 {amount}",
  "site/src/words.Say.replaced_by: Replaced by order {number}": "已另開訂單 {number} 換貨",
  "site/src/words.Say.replaces: This replaces parts that were taken back from order {number}.": "此訂單用以更換訂單 {number} 退回的零件。",
  "site/src/words.Say.didnt_fit: Didn't fit": "不合用",
  "site/src/words.Say.faulty: Faulty": "有損壞",
  "site/src/words.Say.not_needed: Not needed": "不需要",
  "site/src/words.Say.welcome: Welcome": "歡迎",
  "site/src/words.Say.email: Email": "電郵",
  "site/src/words.Say.password: Password": "密碼",
  "site/src/words.Say.sign_in: Sign in": "登入",
  "site/src/words.Say.forgot_password: Forgot your password?": "忘記密碼？",
  "site/src/words.Say.back: Back": "返回",
  "site/src/words.Say.create_account: Create an account": "建立帳戶",
  "site/src/words.Say.your_name: Name": "姓名",
  "site/src/words.Say.code_was_sent: We've emailed you a code.": "驗證碼已電郵給你。",
  "site/src/words.Say.code: Code": "驗證碼",
  "site/src/words.Say.join: Join": "登記",
  "site/src/words.Say.sign_in_again: Sign in again": "重新登入",
  "site/src/words.Say.session_ended: Your session has ended.": "你的登入已過期。",
  "site/src/words.Say.continue_as_visitor: Continue as a visitor": "以訪客身份繼續",
  "site/src/words.Say.may_have_joined: Your account may have been created. If you can't sign in, try again.": "你的帳戶可能已建立。如未能登入，請再試一次。",
  "site/src/words.Say.send_link: Send a link": "發送連結",
  "site/src/words.Say.link_was_sent: If that address has an account, a link is on its way. We send at most one every ten minutes. If your invitation has expired, ask to be invited again.": "如該電郵已登記，連結將會寄出，每十分鐘最多一次。如邀請已過期，請向管理處要求重新邀請。",
  "site/src/words.Say.choose_password: Choose a password": "設定新密碼",
  "site/src/words.Say.password_was_set: Your password has been set.": "密碼已設定。",
  "site/src/words.Say.sign_in_with_it: Sign in with it": "以新密碼登入",
  "site/src/words.Say.set_password: Set password": "設定密碼",
  "site/src/words.Say.get_new_link: Get a new link": "索取新連結",
  "site/src/words.Say.current_password: Current password": "現有密碼",
  "site/src/words.Say.new_password: New password": "新密碼",
  "site/src/words.Say.change_password: Change password": "更改密碼",
  "site/src/words.Say.password_was_changed: Your password has been changed.": "密碼已更改。",
  "document: Fittings for Your Flat": "屋苑配件通",
  "text: This isn't valid.": "輸入無效。",
  "text: Enter a whole number.": "請輸入整數。",
  "text: Choose one of the options.": "請選擇其中一項。",
  "text: There's nothing at this address.": "找不到此頁。",
  "text: That wasn't saved, because the server can't be reached. Please try again.": "無法連接伺服器，未能儲存。請再試一次。",
  "text: Waiting for the server. Please keep this page open.": "正在等候伺服器回應，請勿關閉此頁。",
  "text: This page couldn't be brought up to date. It will keep trying.": "未能更新此頁，將會繼續嘗試。",
  "text: There have been too many tries. Please wait a while, and try again.": "嘗試次數過多，請稍後再試。",
  "text: That didn't get through, and wasn't saved. Please try again.": "未能送出，沒有儲存。請再試一次。",
  "text: This page is out of date. Please reload it.": "此頁已過期，請重新載入。",
  "text: The server isn't answering, so your change may not have been saved. This page will keep checking.": "伺服器沒有回應，你的更改可能未儲存。此頁會繼續查核。",
  "text: The server didn't answer. Please try again.": "伺服器沒有回應，請再試一次。",
  "text: Dismiss": "關閉",
  "text: This is required.": "此項必須填寫。",
  "text: That changed just as you pressed it, so nothing was done. Please check it and press again.": "內容剛有更改，所以沒有執行。請核對後再按一次。",
  "text: Please sign in.": "請先登入。",
  "text: Something went wrong.": "發生錯誤。",
  "text: The server can't be reached. Please try again.": "無法連接伺服器，請再試一次。",
  "text: This may or may not have been saved. Please check.": "未能確定是否已儲存，請查核。",
  "text: Reload": "重新載入",
  "text: Enter a name of up to 100 characters.": "請輸入不多於 100 字的姓名。",
  "text: Order from 1 to 20.": "數量須為 1 至 20。",
  "text: Cancel": "取消",
  "text: Notifications": "通知",
  "text: Only the resident who placed this order can decide that, while they live in the flat.": "只有仍住在該單位的訂購人才可作此決定。",
  "text: That account has been disabled.": "此帳戶已停用。",
  "text: That code is wrong or has expired.": "驗證碼錯誤或已過期。",
  "text: That didn't go through, because this has changed since you saw it. Please check it and try again.": "內容已有更改，所以沒有執行。請核對後再試。",
  "text: That email address already has an account. If it's yours, sign in.": "此電郵已登記。如屬你本人，請登入。",
  "text: That fitting is no longer listed.": "此配件已不在清單上。",
  "text: That isn't a valid email address.": "電郵地址無效。",
  "text: That isn't your current password.": "現有密碼不正確。",
  "text: That password is too common.": "此密碼太常見。",
  "text: The estate has no such flat.": "屋苑沒有此單位。",
  "text: The office has to confirm where you live first.": "須先由管理處核實你的住址。",
  "text: The password is too short. It needs at least {count} characters.": "密碼太短，最少需要 {count} 個字元。",
  "text: There have been too many attempts. Try again later.": "嘗試次數過多，請稍後再試。",
  "text: There's no other part to switch to.": "沒有其他零件可以改用。",
  "text: There's no such order.": "找不到此訂單。",
  "text: This link has been used or has expired.": "此連結已使用或已過期。",
  "text: This order has already been collected or cancelled.": "此訂單已領取或已取消。",
  "text: Those details don't match an account.": "電郵或密碼不正確。",
  "text: We no longer have a part for this fitting, so nothing was ordered.": "此配件已沒有相應零件，所以沒有下單。",
  "text: You can only order for your own flat.": "你只可以為自己的單位訂購。",
  "text: You've placed too many orders today, so this one wasn't taken. Please ask at the counter.": "你今天下的訂單太多，所以未能接受此訂單。請向櫃台查詢。",
  "text: Your flat doesn't have that fitting.": "你的單位沒有此配件。",
  "text: Your flat has already been confirmed. If you've moved, tell the office.": "你的單位已核實。如已搬遷，請通知管理處。",
  "text: The part or its price has just changed, so nothing was ordered. Check it, and order again.": "零件或價錢剛有更改，所以沒有下單。請核對後再訂購。",
  "text: That wasn't saved, because this has changed since you opened it. Please check it and try again.": "內容已有更改，所以沒有儲存。請核對後再試。",
  "text: This page changed before you could answer “{text}”": "你還未回答「{text}」，此頁已有更改。",
  "text: This page has changed, and your text may not have been saved. You had typed: “{text}”": "此頁已有更改，你輸入的內容可能未儲存。你曾輸入：「{text}」",
  "text: What you had typed here has been put back.": "已還原你先前輸入的內容。",
  "text: You've already been invited. To choose a password, open the link in your invitation. If that's lost or has expired, ask to be invited again.": "你已獲邀請。請開啟邀請電郵中的連結以設定密碼。如連結已遺失或過期，請向管理處要求重新邀請。"
}
