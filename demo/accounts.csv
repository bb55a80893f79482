email,password,sku
shopper1@shop.test,demo-shopper1,teapot
shopper2@shop.test,demo-shopper2,mug
shopper3@shop.test,demo-shopper3,teapot
shopper4@shop.test,demo-shopper4,mug
shopper5@shop.test,demo-shopper5,teapot
shopper6@shop.test,demo-shopper6,mug
shopper7@shop.test,demo-shopper7,teapot
shopper8@shop.test,demo-shopper8,mug
shopper9@shop.test,demo-shopper9,teapot
shopper10@shop.test,demo-shopper10,mug
shopper11@shop.test,demo-shopper11,teapot
shopper12@shop.test,demo-shopper12,mug
shopper13@shop.test,demo-shopper13,teapot
shopper14@shop.test,demo-shopper14,mug
shopper15@shop.test,demo-shopper15,teapot
shopper16@shop.test,demo-shopper16,mug
shopper17@shop.test,demo-shopper17,teapot
shopper18@shop.test,demo-shopper18,mug
shopper19@shop.test,demo-shopper19,teapot
shopper20@shop.test,demo-shopper20,mug
shopper21@shop.test,demo-shopper21,teapot
shopper22@shop.test,demo-shopper22,mug
shopper23@shop.test,demo-shopper23,teapot
shopper24@shop.test,demo-shopper24,mug
shopper25@shop.test,demo-shopper25,teapot
shopper26@shop.test,demo-shopper26,mug
shopper27@shop.test,demo-shopper27,teapot
shopper28@shop.test,demo-shopper28,mug
shopper29@shop.test,demo-shopper29,teapot
shopper30@shop.test,demo-shopper30,mug
shopper31@shop.test,demo-shopper31,teapot
shopper32@shop.test,demo-shopper32,mug
shopper33@shop.test,demo-shopper33,teapot
shopper34@shop.test,demo-shopper34,mug
shopper35@shop.test,demo-shopper35,teapot
shopper36@shop.test,demo-shopper36,mug
shopper37@shop.test,demo-shopper37,teapot
shopper38@shop.test,demo-shopper38,mug
shopper39@shop.test,demo-shopper39,teapot
shopper40@shop.test,demo-shopper40,mug
shopper41@shop.test,demo-shopper41,teapot
shopper42@shop.test,demo-shopper42,mug
shopper43@shop.test,demo-shopper43,teapot
shopper44@shop.test,demo-shopper44,mug
shopper45@shop.test,demo-shopper45,teapot
shopper46@shop.test,demo-shopper46,mug
shopper47@shop.test,demo-shopper47,teapot
shopper48@shop.test,demo-shopper48,mug
shopper49@shop.test,demo-shopper49,teapot
shopper50@shop.test,demo-shopper50,mug
shopper51@shop.test,demo-shopper51,teapot
shopper52@shop.test,demo-shopper52,mug
shopper53@shop.test,demo-shopper53,teapot
shopper54@shop.test,demo-shopper54,mug
shopper55@shop.test,demo-shopper55,teapot
shopper56@shop.test,demo-shopper56,mug
shopper57@shop.test,demo-shopper57,teapot
shopper58@shop.test,demo-shopper58,mug
shopper59@shop.test,demo-shopper59,teapot
shopper60@shop.test,demo-shopper60,mug
shopper61@shop.test,demo-shopper61,teapot
shopper62@shop.test,demo-shopper62,mug
shopper63@shop.test,demo-shopper63,teapot
shopper64@shop.test,demo-shopper64,mug
shopper65@shop.test,demo-shopper65,teapot
shopper66@shop.test,demo-shopper66,mug
shopper67@shop.test,demo-shopper67,teapot
shopper68@shop.test,demo-shopper68,mug
shopper69@shop.test,demo-shopper69,teapot
shopper70@shop.test,demo-shopper70,mug
shopper71@shop.test,demo-shopper71,teapot
shopper72@shop.test,demo-shopper72,mug
shopper73@shop.test,demo-shopper73,teapot
shopper74@shop.test,demo-shopper74,mug
shopper75@shop.test,demo-shopper75,teapot
shopper76@shop.test,demo-shopper76,mug
shopper77@shop.test,demo-shopper77,teapot
shopper78@shop.test,demo-shopper78,mug
shopper79@shop.test,demo-shopper79,teapot
shopper80@shop.test,demo-shopper80,mug
shopper81@shop.test,demo-shopper81,teapot
shopper82@shop.test,demo-shopper82,mug
shopper83@shop.test,demo-shopper83,teapot
shopper84@shop.test,demo-shopper84,mug
shopper85@shop.test,demo-shopper85,teapot
shopper86@shop.test,demo-shopper86,mug
shopper87@shop.test,demo-shopper87,teapot
shopper88@shop.test,demo-shopper88,mug
shopper89@shop.test,demo-shopper89,teapot
shopper90@shop.test,demo-shopper90,mug
shopper91@shop.test,demo-shopper91,teapot
shopper92@shop.test,demo-shopper92,mug
shopper93@shop.test,demo-shopper93,teapot
shopper94@shop.test,demo-shopper94,mug
shopper95@shop.test,demo-shopper95,teapot
shopper96@shop.test,demo-shopper96,mug
shopper97@shop.test,demo-shopper97,teapot
shopper98@shop.test,demo-shopper98,mug
shopper99@shop.test,demo-shopper99,teapot
shopper100@shop.test,demo-shopper100,mug
